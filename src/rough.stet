// Short, branch-free stand-ins for the math functions, each good to about one part in a million.

inline fn polynomial<n>(x: F32, coefficients: [F32; n]) -> F32 {
  var sum = coefficients[0]
  for i in 1..n { sum = sum.mul_add(x, coefficients[i]) }
  sum
}

// Unlike `min` and `max`, these take one instruction, as they have no rule for NaN.
pub inline fn lesser(a: F32, b: F32) -> F32 {
  if a < b { a } else { b }
}

pub inline fn greater(a: F32, b: F32) -> F32 {
  if a > b { a } else { b }
}

// Adding this rounds a number to a whole one, which is then in the sum's low bits.
const rounder: F32 = 12_582_912.0

// For a number within 4 million of zero.
pub inline fn floor(x: F32) -> i32 { i32.wrap((x.floor() + rounder).bits() -% rounder.bits()) }

// For a power from -126 to 127.
pub inline fn exp2(power: F32) -> F32 {
  shifted = power + rounder
  fraction = power - (shifted - rounder)
  near_one =
    polynomial(fraction, [0.00133813025, 0.00966636852, 0.0555038101, 0.24022349, 0.693147181, 1.0])
  near_one * F32.from_bits((shifted.bits() +% 127) <<% 23)
}

const root_half = F32(0.5).sqrt()

// For a positive, normal number.
pub inline fn log2(x: F32) -> F32 {
  above = x.bits() -% root_half.bits()
  offset = F32.from_bits((above & 0x7f_ffff) +% root_half.bits()) - 1.0
  slope = polynomial(offset, [
    0.168186591, -0.267963871, 0.296119557, -0.359524455, 0.480613125, -0.721360179, 1.44269652,
  ])

  slope.mul_add(offset, F32(i32.wrap(above) >> 23))
}

// For a positive, normal number. Newton's method leaves the divider free for other work.
pub inline fn inverse_sqrt(x: F32) -> F32 {
  guess = F32.from_bits(0x5f1f_fff9 -% (x.bits() >> 1))
  closer = guess * (-0.703952253 * x * guess).mul_add(guess, 1.68191409)
  closer * polynomial(x * closer * closer, [0.375, -1.25, 1.875])
}

// Returns the angle from 0 to 90° that has this sine and cosine, in hundredths of a degree.
pub inline fn angle(sine: F32, cosine: F32) -> F32 {
  x = lesser(sine, cosine)
  up_to_45 = x * polynomial(x * x, [
    572.425549, -306.775834, 344.486735, 223.532563, 432.530089, 954.839773, 5729.57841,
  ])

  if sine < cosine { up_to_45 } else { 9000.0 - up_to_45 }
}
