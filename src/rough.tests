test "each is close to the real function, all through its range" {
  for step in 0..=20_000 {
    power = F32(step) * 0.01 - 100.0
    x = power.exp2()
    expect (F64(exp2(power)) / F64(power).exp2()).is_near(1.0, 4e-7)
    expect F64(log2(x)).is_near(F64(x).log2(), 1e-6 + 6e-8 * F64(power).abs())
    expect (F64(inverse_sqrt(x)) * F64(x).sqrt()).is_near(1.0, 4e-7)
    expect floor(power * 300.0) == (power * 300.0).floor().to_int()

    degrees = F64(step) * 0.0045
    (sine, cosine) = (F32(degrees.to_radians().sin()), F32(degrees.to_radians().cos()))
    expect F64(angle(sine, cosine)).is_near(degrees * 100.0, 0.003)
  }
}
