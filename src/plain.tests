// Slow, textbook versions of the vector loops, one site at a time. They share no code with them.
import math { pi }
import ./scenario { Dish, Satellite, Scenario, Site }

pub data Look { azimuth: F64, elevation: F64, distance_km: F64 }

fn dot(a: [F64; 3], b: [F64; 3]) -> F64 { a[0] * b[0] + a[1] * b[1] + a[2] * b[2] }

// Works in Earth-centered coordinates, with the ellipsoid given by its two radii.
pub fn look(site: Site, satellite_longitude: F64) -> Look {
  (major, minor) = (6378.137, 6356.752314245)
  (lat, lon) = (site.latitude.to_radians(), site.longitude.to_radians())
  up = [lat.cos() * lon.cos(), lat.cos() * lon.sin(), lat.sin()]
  east = [-lon.sin(), lon.cos(), 0.0]
  north = [-lat.sin() * lon.cos(), -lat.sin() * lon.sin(), lat.cos()]

  scale = (major * lat.cos()).hypot(minor * lat.sin())
  height = site.altitude_m / 1000.0
  slot = satellite_longitude.to_radians()
  line = [
    42_164.17 * slot.cos() - (major * major / scale + height) * up[0],
    42_164.17 * slot.sin() - (major * major / scale + height) * up[1],
    -(minor * minor / scale + height) * up[2],
  ]

  distance_km = dot(line, line).sqrt()
  Look {
    azimuth: dot(line, east).atan2(dot(line, north)).to_degrees().floor_mod(360.0),
    elevation: 90.0 - (dot(line, up) / distance_km).clamp(-1.0, 1.0).acos().to_degrees(),
    distance_km,
  }
}

// ITU-R P.618, section 2.2.1.1, step by step and in its own symbols.
pub fn rain_loss(site: Site, satellite: Satellite, theta: F64) -> F64 {
  h = site.rain_height_km - site.altitude_m / 1000.0
  gamma = satellite.rain_k * site.rain_mm_h.pow(satellite.rain_alpha)
  if h <= 0.0 or gamma == 0.0 { return 0.0 }

  (sin, cos) = (theta.to_radians().sin(), theta.to_radians().cos())
  (f, phi) = (satellite.frequency_ghz, site.latitude.abs())
  l_s = if theta >= 5.0 { h / sin } else { 2.0 * h / ((sin * sin + 2.0 * h / 8500.0).sqrt() + sin) }
  l_g = l_s * cos
  r = 1.0 / (1.0 + 0.78 * (l_g * gamma / f).sqrt() - 0.38 * (1.0 - (-2.0 * l_g).exp()))
  zeta = (h / (l_g * r)).atan().to_degrees()
  l_r = if zeta > theta { l_g * r / cos } else { h / sin }
  chi = if phi < 36.0 { 36.0 - phi } else { 0.0 }
  inner = 31.0 * (1.0 - (-theta / (1.0 + chi)).exp()) * (l_r * gamma).sqrt() / (f * f) - 0.45
  a = gamma * l_r / (1.0 + sin.sqrt() * inner)
  if a == 0.0 { return 0.0 }

  p = 100.0 - site.availability_percent
  beta = if p >= 1.0 or phi >= 36.0 {
    0.0
  } else if theta >= 25.0 {
    -0.005 * (phi - 36.0)
  } else {
    -0.005 * (phi - 36.0) + 1.8 - 4.25 * sin
  }

  a * (p / 0.01).pow(-(0.655 + 0.033 * p.ln() - 0.045 * a.ln() - beta * (1.0 - p) * sin))
}

fn ratio(decibels: F64) -> F64 { 10.0.pow(decibels / 10.0) }

// Follows the carrier in watts and meters, where the real code adds up decibels.
pub fn spare_db(site: Site, satellite: Satellite, dish: Dish, seen: Look) -> F64 {
  sin = seen.elevation.to_radians().sin()
  air_masses = 2.0 / ((sin * sin + 2.0 * 6.0 / 8500.0).sqrt() + sin)
  zenith_masses = 2.0 / ((1.0 + 2.0 * 6.0 / 8500.0).sqrt() + 1.0)
  absorbed_db =
    satellite.air_loss_db * air_masses / zenith_masses + rain_loss(site, satellite, seen.elevation)

  watts_per_square_meter = ratio(satellite.eirp_dbw) / (4.0 * pi * (seen.distance_km * 1e3).powi(2))
  area = dish.efficiency * pi * (F64(dish.diameter_m) / 2.0).powi(2)
  kelvins = dish.noise_k + 275.0 * (1.0 - ratio(-absorbed_db))
  noise_watts = 1.380649e-23 * kelvins * satellite.carrier_mhz * 1e6
  10.0 * (watts_per_square_meter * area / noise_watts).log10()
    - absorbed_db
    - satellite.required_cn_db
}

// Returns the first and smallest dish that works.
pub fn smallest_dish(scenario: Scenario, site: Size, satellite: Size) -> Size? {
  (place, craft) = (scenario.sites[site], scenario.satellites[satellite])
  seen = look(place, craft.longitude)
  scenario.dishes.find_where(dish => spare_db(place, craft, dish, seen) >= F64(place.margin_db))
}
