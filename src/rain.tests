import ./plain
import ./pointing { Position, Slot }
import ./samples
import ./scenario { Availability, Site }

fn climate_of(site: Site) -> Climate {
  Climate(site.latitude, site.rain_mm_h, depth_over(site.place()), site.availability_percent)
}

fn loss_at(site: Site, satellite: Satellite, elevation: F64) -> F64 {
  seen = Sighting {
    azimuth: 180.0,
    elevation: elevation,
    sin_elevation: elevation.to_radians().sin(),
    cos_elevation: elevation.to_radians().cos(),
    distance_km: 38_000.0,
  }

  climate_of(site).loss(Band(satellite), seen)
}

fn london_loss(availability_percent: Availability) -> F64 {
  site = Site {
    ..samples.site(),
    latitude: 51.5,
    altitude_m: 31.382984,
    rain_mm_h: 26.48052,
    rain_height_km: 2.45273333,
    availability_percent,
  }

  satellite = Satellite {
    ..samples.satellite(),
    frequency_ghz: 14.25,
    rain_k: 0.03975488,
    rain_alpha: 1.12418043,
  }

  loss_at(site, satellite, 31.07699124)
}

test "London at 14.25 GHz, from 99% to 99.999% of the year" {
  expect london_loss(99.0).is_near(0.495317, 1e-5)
  expect london_loss(99.9).is_near(2.185847, 1e-5)
  expect london_loss(99.99).is_near(6.798072, 1e-5)
  expect london_loss(99.999).is_near(14.899822, 1e-5)
}

test "a site with no rain, or above the rain, loses nothing" {
  site = each(
    Site { ..samples.site(), rain_mm_h: 0.0, availability_percent: 99.999 },
    Site { ..samples.site(), altitude_m: 5000.0 },
    Site { ..samples.site(), altitude_m: 6000.0 },
  )

  expect loss_at(site, samples.satellite(), each(-30.0, 0.0, 3.0, 45.0, 90.0)) == 0.0
}

test "heavier tropical rain loses more, at any elevation" {
  elevation = each(0.5, 4.99, 5.0, 24.99, 25.0, 60.0, 90.0)
  var previous = 0.0
  for rate in 1..=200 {
    site = Site { ..samples.site(), rain_mm_h: F64(rate) }
    loss = loss_at(site, samples.satellite(), elevation)
    expect loss > previous
    expect loss.is_near(plain.rain_loss(site, samples.satellite(), elevation), 1e-6)
    previous = loss
  }
}

test "a satellite a hair from the zenith keeps its precision" {
  site = Site { ..samples.site(), rain_mm_h: 98.0, rain_height_km: 8.0, availability_percent: 97.0 }
  satellite = Satellite { ..samples.satellite(), frequency_ghz: 1.0, rain_k: 0.77, rain_alpha: 2.0 }
  elevation = 90.0 - 1e-9
  expect loss_at(site, satellite, elevation)
    .is_near(plain.rain_loss(site, satellite, elevation), 1e-6)
}

test "it agrees with the plain version" (sites: List<Site>, satellite: Satellite) {
  for site in sites {
    seen = Position(site.latitude, site.longitude, site.altitude_m).sight(Slot(satellite.longitude))
    loss = climate_of(site).loss(Band(satellite), seen)
    expect loss.is_finite() and loss >= 0.0
    if seen.elevation <= 0.0 { continue }
    expected = plain.rain_loss(site, satellite, seen.elevation)
    expect loss.is_near(expected, 1e-4 * (1.0 + expected))
  }
}
