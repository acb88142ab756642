// Where a geostationary satellite is in the sky of each site. The sites are kept as columns, so
// that one vector loop works on several at once.
import ./scenario { Longitude, Site }

// The Earth is the WGS 84 ellipsoid.
const equator_radius_km = 6378.137
const eccentricity_squared = 0.00669437999014
const orbit_radius_km = 42_164.17

// The part of the geometry that's the same for every satellite.
pub type Positions {
  sin_latitude: List<F64>,
  cos_latitude: List<F64>,
  sin_longitude: List<F64>,
  cos_longitude: List<F64>,
  from_axis_km: List<F64>,
  from_equator_km: List<F64>,
}

pub fn Positions.new(sites: [Site]) -> Positions {
  Positions.from_columns(
    sites.map(site => site.latitude.to_radians()),
    sites.map(site => site.longitude.to_radians()),
    sites.map(site => site.altitude_m / 1000.0),
  )
}

simd fn Positions.from_columns(
  latitudes: [F64],
  longitudes: [F64],
  altitudes_km: [F64],
) -> Positions {
  require longitudes.size == latitudes.size, altitudes_km.size == latitudes.size

  blank = List.filled(latitudes.size, 0.0)
  var sin_latitude = blank, cos_latitude = blank, sin_longitude = blank, cos_longitude = blank
  var from_axis_km = blank, from_equator_km = blank
  for i in 0..latitudes.size {
    (sine, cosine) = (latitudes[i].sin(), latitudes[i].cos())
    normal_km = equator_radius_km / (1.0 - eccentricity_squared * sine * sine).sqrt()
    sin_latitude[i] = sine
    cos_latitude[i] = cosine
    sin_longitude[i] = longitudes[i].sin()
    cos_longitude[i] = longitudes[i].cos()
    from_axis_km[i] = (normal_km + altitudes_km[i]) * cosine
    from_equator_km[i] = (normal_km * (1.0 - eccentricity_squared) + altitudes_km[i]) * sine
  }

  Positions {
    sin_latitude,
    cos_latitude,
    sin_longitude,
    cos_longitude,
    from_axis_km,
    from_equator_km,
  }
}

// One satellite as each site sees it. The angles are in degrees.
pub data Sightings {
  azimuth: List<F64>,    // From 0 to 360.
  elevation: List<F64>,  // Negative below the horizon.
  sin_elevation: List<F64>,
  cos_elevation: List<F64>,  // Working this out from the sine would lose it near the zenith.
  distance_km: List<F64>,
}

pub simd fn Positions.sight(self, satellite_longitude: Longitude) -> Sightings {
  count = @sin_latitude.size
  orbit_x = orbit_radius_km * satellite_longitude.to_radians().cos()
  orbit_y = orbit_radius_km * satellite_longitude.to_radians().sin()

  blank = List.filled(count, 0.0)
  var azimuth = blank, elevation = blank, distance_km = blank
  var sin_elevation = blank, cos_elevation = blank
  for i in 0..count {
    // The line to the satellite, first in the site's meridian and then against its horizon.
    outward = orbit_x * @cos_longitude[i] + orbit_y * @sin_longitude[i] - @from_axis_km[i]
    east = orbit_y * @cos_longitude[i] - orbit_x * @sin_longitude[i]
    north = -outward * @sin_latitude[i] - @from_equator_km[i] * @cos_latitude[i]
    up = outward * @cos_latitude[i] - @from_equator_km[i] * @sin_latitude[i]

    level_squared = east * east + north * north
    (level, distance) = (level_squared.sqrt(), (level_squared + up * up).sqrt())
    bearing = east.atan2(north).to_degrees()
    azimuth[i] = if bearing < 0.0 { bearing + 360.0 } else { bearing }
    elevation[i] = up.atan2(level).to_degrees()
    sin_elevation[i] = up / distance
    cos_elevation[i] = level / distance
    distance_km[i] = distance
  }

  Sightings { azimuth, elevation, sin_elevation, cos_elevation, distance_km }
}
