// Where a geostationary satellite is in a site's sky. These are the bodies of vector loops, so they
// are inline and have no branches.
import ./scenario { Longitude }

// The Earth is the WGS 84 ellipsoid.
pub const equator_radius_km = 6378.137
pub const eccentricity_squared = 0.00669437999014
const orbit_radius_km = 42_164.17

// The part of the geometry that's the same for every satellite.
pub data Position {
  sin_latitude: F64,
  cos_latitude: F64,
  sin_longitude: F64,
  cos_longitude: F64,
  from_axis_km: F64,
  from_equator_km: F64,
}

pub inline fn Position.new(latitude: F64, longitude: F64, altitude_m: F64) -> Position {
  altitude_km = altitude_m / 1000.0
  (sine, cosine) = (latitude.to_radians().sin(), latitude.to_radians().cos())
  normal_km = equator_radius_km / (1.0 - eccentricity_squared * sine * sine).sqrt()
  Position {
    sin_latitude: sine,
    cos_latitude: cosine,
    sin_longitude: longitude.to_radians().sin(),
    cos_longitude: longitude.to_radians().cos(),
    from_axis_km: (normal_km + altitude_km) * cosine,
    from_equator_km: (normal_km * (1.0 - eccentricity_squared) + altitude_km) * sine,
  }
}

// Where a satellite is in the plane of the equator.
pub data Slot { x_km: F64, y_km: F64 }

pub fn Slot.new(longitude: Longitude) -> Slot {
  Slot {
    x_km: orbit_radius_km * longitude.to_radians().cos(),
    y_km: orbit_radius_km * longitude.to_radians().sin(),
  }
}

// A satellite as a site sees it. The angles are in degrees.
pub data Sighting {
  azimuth: F64,    // From 0 to 360.
  elevation: F64,  // Negative below the horizon.
  sin_elevation: F64,
  cos_elevation: F64,  // Working this out from the sine would lose it near the zenith.
  distance_km: F64,
}

pub inline fn Position.sight(self, slot: Slot) -> Sighting {
  // The line to the satellite, first in the site's meridian and then against its horizon.
  outward = slot.x_km * @cos_longitude + slot.y_km * @sin_longitude - @from_axis_km
  east = slot.y_km * @cos_longitude - slot.x_km * @sin_longitude
  north = -outward * @sin_latitude - @from_equator_km * @cos_latitude
  up = outward * @cos_latitude - @from_equator_km * @sin_latitude

  level_squared = east * east + north * north
  (level, distance) = (level_squared.sqrt(), (level_squared + up * up).sqrt())
  bearing = east.atan2(north).to_degrees()
  Sighting {
    azimuth: if bearing < 0.0 { bearing + 360.0 } else { bearing },
    elevation: up.atan2(level).to_degrees(),
    sin_elevation: up / distance,
    cos_elevation: level / distance,
    distance_km: distance,
  }
}
