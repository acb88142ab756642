fn obstacle(from_azimuth: Azimuth, to_azimuth: Azimuth) -> Obstacle {
  Obstacle { from_azimuth, to_azimuth, elevation: 30 }
}

test "with no obstacles, the skyline is the horizon" {
  expect is_clear([], 90, 0.01)
  expect not is_clear([], 90, 0) and not is_clear([], 90, -20)
}

test "an obstacle hides its edges and its top" {
  hill = [obstacle(80, 100)]
  expect not is_clear(hill, 80, 30) and not is_clear(hill, 100, 30)
  expect is_clear(hill, 79.99, 1) and is_clear(hill, 100.01, 1) and is_clear(hill, 90, 30.01)
}

test "an obstacle can run through north" {
  hill = [obstacle(350, 10)]
  expect height(hill, 355) == 30 and height(hill, 5) == 30
  expect height(hill, 180) == 0
}

test "north is the same direction as 0 and as 360" {
  hill = [each(obstacle(0, 10), obstacle(350, 360), obstacle(360, 10), obstacle(350, 0))]
  expect height(hill, 0) == 30 and height(hill, 360) == 30
  expect height(hill, 180) == 0
}

test "0 to 360 is the whole circle, and equal azimuths are one direction" {
  expect height([obstacle(0, 360)], 123) == 30
  expect height([obstacle(45, 45)], 45) == 30 and height([obstacle(45, 45)], 45.01) == 0
}

test "where obstacles overlap, the highest counts, in either order" {
  mast = Obstacle { from_azimuth: 89, to_azimuth: 91, elevation: 70 }
  expect height([mast, obstacle(80, 100)], 90) == 70
  expect height([obstacle(80, 100), mast], 90) == 70
}
