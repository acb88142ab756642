// Slow, textbook versions of the vector loops, one site at a time. They share no code with them.
import ./scenario { Site }

pub data Look { azimuth: F64, elevation: F64, distance_km: F64 }

fn dot(a: [F64; 3], b: [F64; 3]) -> F64 { a[0] * b[0] + a[1] * b[1] + a[2] * b[2] }

// Works in Earth-centered coordinates, with the ellipsoid given by its two radii.
pub fn look(site: Site, satellite_longitude: F64) -> Look {
  (major, minor) = (6378.137, 6356.752314245)
  (lat, lon) = (site.latitude.to_radians(), site.longitude.to_radians())
  up = [lat.cos() * lon.cos(), lat.cos() * lon.sin(), lat.sin()]
  east = [-lon.sin(), lon.cos(), 0.0]
  north = [-lat.sin() * lon.cos(), -lat.sin() * lon.sin(), lat.cos()]

  scale = (major * lat.cos()).hypot(minor * lat.sin())
  height = site.altitude_m / 1000.0
  slot = satellite_longitude.to_radians()
  line = [
    42_164.17 * slot.cos() - (major * major / scale + height) * up[0],
    42_164.17 * slot.sin() - (major * major / scale + height) * up[1],
    -(minor * minor / scale + height) * up[2],
  ]

  distance_km = dot(line, line).sqrt()
  Look {
    azimuth: dot(line, east).atan2(dot(line, north)).to_degrees().floor_mod(360.0),
    elevation: 90.0 - (dot(line, up) / distance_km).clamp(-1.0, 1.0).acos().to_degrees(),
    distance_km,
  }
}
