// What the planner supplies. Each number's range is part of its type, so it's checked as it's read.
// The ranges are far wider than any real link needs, and keep every calculation finite.

// Angles and signal levels are compared in exact hundredths.
pub type Degrees = Decimal(2)
pub type Decibels = Decimal(2)

// North and east are positive.
pub type Latitude = F64 where -90.0 <= it <= 90.0, "must be from -90 to 90"
pub type Longitude = F64 where -180.0 <= it <= 180.0, "must be from -180 to 180"
pub type Altitude = F64 where -500.0 <= it <= 9000.0, "must be from -500 to 9000"

// Clockwise from true north.
pub type Azimuth = Degrees where 0 <= it <= 360, "must be from 0 to 360"
pub type SkylineHeight = Degrees where 0 <= it <= 90, "must be from 0 to 90"

// A blocked direction: the sky is hidden up to `elevation`, clockwise from one azimuth to the
// other.
pub data Obstacle { from_azimuth: Azimuth, to_azimuth: Azimuth, elevation: SkylineHeight }

pub data Site { latitude: Latitude, longitude: Longitude, altitude_m: Altitude }

// A geostationary satellite.
pub data Satellite { longitude: Longitude }
