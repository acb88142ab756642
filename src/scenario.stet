// What the planner supplies. Each number's range is part of its type, so it's checked as it's read.
// The ranges are far wider than any real link needs, and keep every calculation finite.
import csv

pub type Name = Text where not it.is_blank(), "can't be blank"

// Angles and signal levels are compared in exact hundredths.
pub type Degrees = Decimal(2)
pub type Decibels = Decimal(2)

// North and east are positive.
pub type Latitude = F64 where -90.0 <= it <= 90.0, "must be from -90 to 90"
pub type Longitude = F64 where -180.0 <= it <= 180.0, "must be from -180 to 180"
pub type Altitude = F64 where -500.0 <= it <= 9000.0, "must be from -500 to 9000"

// Clockwise from true north.
pub type Azimuth = Degrees where 0 <= it <= 360, "must be from 0 to 360"
pub type SkylineHeight = Degrees where 0 <= it <= 90, "must be from 0 to 90"

// A blocked direction: the sky is hidden up to `elevation`, clockwise from one azimuth to the
// other.
pub data Obstacle { from_azimuth: Azimuth, to_azimuth: Azimuth, elevation: SkylineHeight }

pub type RainRate = F64 where 0.0 <= it <= 1000.0, "must be from 0 to 1000"
pub type RainHeight = F64 where 0.0 <= it <= 20.0, "must be from 0 to 20"

// The rain model only covers this range.
pub type Availability = F64 where 95.0 <= it <= 99.999, "must be from 95 to 99.999"

pub type Margin = Decibels where 0 <= it <= 100, "must be from 0 to 100"

// Bandwidth is counted in whole units, of whatever size the planner likes.
pub type Bandwidth = Int where it >= 1, "must be at least 1"
pub type Capacity = Int where it >= 0, "can't be negative"

pub type CanVisit = yes | no

pub CanVisit is Shown {
  fn text(self) -> Text { @name }
}

pub CanVisit is FromText {
  misfit = "must be yes or no"

  fn read(text: Str) -> CanVisit? { can_visit_in(text) }
}

pub inline fn can_visit_in(cell: [u8]) -> CanVisit? {
  if cell.is_empty() or cell.equals_no_case_ascii("yes") { return :yes }
  if cell.equals_no_case_ascii("no") { :no } else { none }
}

pub data Site {
  name: Name,
  latitude: Latitude,
  longitude: Longitude,
  altitude_m: Altitude,
  rain_mm_h: RainRate,                 // Exceeded for 0.01% of the year.
  rain_height_km: RainHeight,          // Above sea level.
  availability_percent: Availability,  // How much of the year the link has to work.
  margin_db: Margin,                   // The spare signal that it needs even then.
  bandwidth: Bandwidth,
  can_visit: CanVisit = :yes,  // One that can't be is "marked".
  obstacles: List<Obstacle> = [],
}

// What a site's links depend on, apart from its skyline and its margin.
pub data Place {
  latitude: F64,
  longitude: F64,
  altitude_m: F64,
  rain_mm_h: F64,
  rain_height_km: F64,
  availability_percent: F64,
}

pub fn Site.place(self) -> Place {
  Place {
    latitude: @latitude,
    longitude: @longitude,
    altitude_m: @altitude_m,
    rain_mm_h: @rain_mm_h,
    rain_height_km: @rain_height_km,
    availability_percent: @availability_percent,
  }
}

pub type Frequency = F64 where 1.0 <= it <= 100.0, "must be from 1 to 100"
pub type CarrierWidth = F64 where 0.001 <= it <= 10_000.0, "must be from 0.001 to 10000"
pub type Level = F64 where -100.0 <= it <= 100.0, "must be from -100 to 100"
pub type Loss = F64 where 0.0 <= it <= 100.0, "must be from 0 to 100"
pub type RainCoefficient = F64 where 0.0 < it <= 2.0, "must be above 0 and at most 2"

// A geostationary satellite.
pub data Satellite {
  name: Name,
  longitude: Longitude,
  capacity: Capacity,
  frequency_ghz: Frequency,
  eirp_dbw: Level,  // The carrier's power toward the sites.
  carrier_mhz: CarrierWidth,
  required_cn_db: Level,  // The carrier-to-noise ratio that a modem needs.
  air_loss_db: Loss,      // Through clear air, straight up.

  // Rain of R mm/h costs k * R ^ alpha dB for each kilometer.
  rain_k: RainCoefficient,
  rain_alpha: RainCoefficient,
}

pub type Meters = Decimal(2)
pub type Diameter = Meters where 0 < it <= 100, "must be above 0 and at most 100"
pub type Efficiency = F64 where 0.01 <= it <= 1.0, "must be from 0.01 to 1"
pub type NoiseTemperature = F64 where 1.0 <= it <= 100_000.0, "must be from 1 to 100000"

pub data Dish {
  name: Name,
  diameter_m: Diameter,
  efficiency: Efficiency,
  noise_k: NoiseTemperature,  // Of the dish and its receiver, without the sky.
}

pub Site is csv.Csv { skip obstacles }
pub Satellite is csv.Csv
pub Dish is csv.Csv

// What's on a site's roof now.
pub data Equipment { satellite: u32, dish: u32 }

// By site. A new branch has none.
pub type Installed = List<Equipment?>

// Elsewhere, a site, a satellite or a dish is known by its position in these lists.
pub data Scenario { sites: List<Site>, satellites: List<Satellite>, dishes: List<Dish> }
