import ./plain
import ./scenario { Latitude, Site }

fn sight_from(latitude: Latitude, longitude: Longitude, satellite: Longitude) -> Sighting {
  Position(latitude, longitude, 0.0).sight(Slot(satellite))
}

test "a satellite overhead is at the geostationary height" {
  seen = sight_from(0.0, 30.0, 30.0)
  expect seen.elevation.is_near(90.0, 1e-9) and seen.distance_km.is_near(35_786.033, 1e-6)
}

test "a dish faces the equator" {
  expect sight_from(20.0, 0.0, 0.0).azimuth == 180.0
  expect sight_from(-20.0, 0.0, 0.0).azimuth == 0.0
}

test "east and west are right across the date line" {
  expect sight_from(0.0, 175.0, -170.0).azimuth.is_near(90.0, 1e-9)
  expect sight_from(0.0, -175.0, 170.0).azimuth.is_near(270.0, 1e-9)
}

test "a satellite sets 81.3 degrees away, and can't be seen from a pole" {
  expect sight_from(0.0, 0.0, 81.29).elevation > 0.0
  expect sight_from(0.0, 0.0, 81.31).elevation < 0.0
  expect sight_from(each(90.0, -90.0), 0.0, 0.0).elevation < 0.0
}

test "it agrees with the plain version" (sites: List<Site>, satellite: Longitude) {
  for site in sites {
    seen = Position(site.latitude, site.longitude, site.altitude_m).sight(Slot(satellite))
    expected = plain.look(site, satellite)
    expect seen.distance_km.is_near(expected.distance_km, 1e-6)
    expect seen.elevation.is_near(expected.elevation, 1e-5)
    expect seen.sin_elevation.is_near(expected.elevation.to_radians().sin(), 1e-9)
    expect seen.cos_elevation.is_near(expected.elevation.to_radians().cos(), 1e-7)
    expect 0.0 <= seen.azimuth <= 360.0

    // Straight up or down, there's no azimuth to compare.
    if expected.elevation.abs() > 89.9999 { continue }
    turn = (seen.azimuth - expected.azimuth).abs()
    expect min(turn, 360.0 - turn) < 1e-6
  }
}
