import ./plain
import ./samples
import ./scenario { Latitude }

fn sight_from(latitude: Latitude, longitude: Longitude, satellite: Longitude) -> Sightings {
  Positions([Site { ..samples.site(), latitude, longitude, altitude_m: 0.0 }]).sight(satellite)
}

test "a satellite overhead is at the geostationary height" {
  seen = sight_from(0.0, 30.0, 30.0)
  expect seen.elevation[0].is_near(90.0, 1e-9) and seen.distance_km[0].is_near(35_786.033, 1e-6)
}

test "a dish faces the equator" {
  expect sight_from(20.0, 0.0, 0.0).azimuth[0] == 180.0
  expect sight_from(-20.0, 0.0, 0.0).azimuth[0] == 0.0
}

test "east and west are right across the date line" {
  expect sight_from(0.0, 175.0, -170.0).azimuth[0].is_near(90.0, 1e-9)
  expect sight_from(0.0, -175.0, 170.0).azimuth[0].is_near(270.0, 1e-9)
}

test "a satellite sets 81.3 degrees away, and can't be seen from a pole" {
  expect sight_from(0.0, 0.0, 81.29).elevation[0] > 0.0
  expect sight_from(0.0, 0.0, 81.31).elevation[0] < 0.0
  expect sight_from(each(90.0, -90.0), 0.0, 0.0).elevation[0] < 0.0
}

test "the vector loop agrees with the plain version" (sites: List<Site>, satellite: Longitude) {
  seen = Positions(sites).sight(satellite)
  for i, site in sites {
    expected = plain.look(site, satellite)
    expect seen.distance_km[i].is_near(expected.distance_km, 1e-6)
    expect seen.elevation[i].is_near(expected.elevation, 1e-5)
    expect seen.sin_elevation[i].is_near(expected.elevation.to_radians().sin(), 1e-9)
    expect seen.cos_elevation[i].is_near(expected.elevation.to_radians().cos(), 1e-7)
    expect 0.0 <= seen.azimuth[i] <= 360.0

    // Straight up or down, there's no azimuth to compare.
    if expected.elevation.abs() > 89.9999 { continue }
    turn = (seen.azimuth[i] - expected.azimuth).abs()
    expect min(turn, 360.0 - turn) < 1e-6
  }
}
