// One site's link to one satellite, worked out exactly.
import cpu/simd512
import ./pointing { Position, Sighting, Slot }
import ./rain { Band, Climate }
import ./scenario { Azimuth, Degrees, Place, Satellite }
import ./signal { Arrival, Carrier }

// The terms that depend only on the satellite.
pub data Beam { slot: Slot, band: Band, carrier: Carrier }

pub fn Beam.new(satellite: Satellite) -> Beam {
  Beam { slot: Slot(satellite.longitude), band: Band(satellite), carrier: Carrier(satellite) }
}

// The angles are the ones on the card, which the skyline is held to.
pub data Link {
  azimuth: Azimuth,
  elevation: Degrees,
  distance_km: F64,
  rain_db: F64,
  arrival: Arrival,  // It means nothing for a satellite that's below the horizon.
}

fn nearest_hundredth(angle: F64) -> Degrees {
  claim if angle.abs() <= 360.0 { (F64(result.units) - angle * 100.0).abs() <= 0.500_001 }

  Degrees.units((angle * 100.0).round().to_int() else panic("an angle is finite"))
}

// Returns the least number of hundredths that covers a loss, so that a card never understates one.
pub inline fn rounded_up(loss_db: F64) -> i32 {
  require 0.0 <= loss_db <= 2e7
  claim F64(result - 1) / 100.0 < loss_db <= F64(result) / 100.0

  // Multiplying rounds too, so the ceiling of this product could be a hundredth off.
  nearest = i32((loss_db * 100.0).round().to_int() else panic("a loss is finite"))
  nearest + i32(F64(nearest) / 100.0 < loss_db)
}

inline fn Link.from_parts(seen: Sighting, rain_db: F64, arrival: Arrival) -> Link {
  Link {
    azimuth: nearest_hundredth(seen.azimuth) % 360,
    elevation: nearest_hundredth(seen.elevation),
    distance_km: seen.distance_km,
    rain_db,
    arrival,
  }
}

fn sighting(place: Place, beam: Beam) -> Sighting {
  Position(place.latitude, place.longitude, place.altitude_m).sight(beam.slot)
}

fn rain_loss(place: Place, beam: Beam, seen: Sighting) -> F64 {
  climate =
    Climate(place.latitude, place.rain_mm_h, rain.depth_over(place), place.availability_percent)
  climate.loss(beam.band, seen)
}

pub fn Link.new(place: Place, beam: Beam) -> Link {
  seen = sighting(place, beam)
  rain_db = rain_loss(place, beam, seen)
  Link.from_parts(seen, rain_db, beam.carrier.arrival(seen, rain_db))
}

// A vector loop can't load a record, so it has a column for each field that it uses.
data Sightings {
  azimuth: List<F64>,
  elevation: List<F64>,
  sin_elevation: List<F64>,
  cos_elevation: List<F64>,
  distance_km: List<F64>,
}

spec fn Sightings.has_size(self, size: Int) -> Bool {
  @azimuth.size == size
    and @elevation.size == size
    and @sin_elevation.size == size
    and @cos_elevation.size == size
    and @distance_km.size == size
}

inline fn Sightings.at(self, i: Size) -> Sighting {
  Sighting {
    azimuth: @azimuth[i],
    elevation: @elevation[i],
    sin_elevation: @sin_elevation[i],
    cos_elevation: @cos_elevation[i],
    distance_km: @distance_km[i],
  }
}

simd fn sight_all(places: [Place], beams: [Beam]) -> Sightings {
  require beams.size == places.size
  claim result.has_size(places.size)
  claim every i in 0..places.size { identical(result.at(i), sighting(places[i], beams[i])) }

  simd512.enable()
  latitude = places.map(place => place.latitude)
  longitude = places.map(place => place.longitude)
  altitude_m = places.map(place => place.altitude_m)
  (x_km, y_km) = (beams.map(beam => beam.slot.x_km), beams.map(beam => beam.slot.y_km))

  blank = List.filled(places.size, 0.0)
  var azimuth = blank, elevation = blank, distance_km = blank
  var sin_elevation = blank, cos_elevation = blank
  for i in 0..places.size {
    slot = Slot { x_km: x_km[i], y_km: y_km[i] }
    seen = Position(latitude[i], longitude[i], altitude_m[i]).sight(slot)
    azimuth[i] = seen.azimuth
    elevation[i] = seen.elevation
    sin_elevation[i] = seen.sin_elevation
    cos_elevation[i] = seen.cos_elevation
    distance_km[i] = seen.distance_km
  }

  Sightings { azimuth, elevation, sin_elevation, cos_elevation, distance_km }
}

simd fn rain_losses(places: [Place], beams: [Beam], seen: Sightings) -> List<F64> {
  require beams.size == places.size
  proved require seen.has_size(places.size)
  claim result.size == places.size
  claim every i, loss in result { identical(loss, rain_loss(places[i], beams[i], seen.at(i))) }

  simd512.enable()
  latitude = places.map(place => place.latitude)
  rain_mm_h = places.map(place => place.rain_mm_h)
  depth_km = places.map(place => rain.depth_over(place))
  availability = places.map(place => place.availability_percent)
  frequency_ghz = beams.map(beam => beam.band.frequency_ghz)
  (k, alpha) = (beams.map(beam => beam.band.rain_k), beams.map(beam => beam.band.rain_alpha))

  var losses = List.filled(places.size, 0.0)
  for i in 0..places.size {
    band = Band { frequency_ghz: frequency_ghz[i], rain_k: k[i], rain_alpha: alpha[i] }
    losses[i] =
      Climate(latitude[i], rain_mm_h[i], depth_km[i], availability[i]).loss(band, seen.at(i))
  }

  losses
}

// Returns the same as `Link.new` for each place and its beam, by vector loops.
pub simd fn links(places: [Place], beams: [Beam]) -> List<Link> {
  require beams.size == places.size
  claim result.size == places.size
  claim every i, found in result {
    Link(places[i], beams[i]) returns _ and identical(found, Link(places[i], beams[i]))
  }

  simd512.enable()
  seen = sight_all(places, beams)
  rain_db = rain_losses(places, beams, seen)
  eirp_dbw = beams.map(beam => beam.carrier.eirp_dbw)
  air_db_per_km = beams.map(beam => beam.carrier.air_db_per_km)

  var flux_db = List.filled(places.size, 0.0), sky_noise_k = List.filled(places.size, 0.0)
  for i in 0..places.size {
    carrier = Carrier { eirp_dbw: eirp_dbw[i], air_db_per_km: air_db_per_km[i] }
    arrival = carrier.arrival(seen.at(i), rain_db[i])
    flux_db[i] = arrival.flux_db
    sky_noise_k[i] = arrival.sky_noise_k
  }

  List.filled_by(places.size, i => {
    arrival = Arrival { flux_db: flux_db[i], sky_noise_k: sky_noise_k[i] }
    Link.from_parts(seen.at(i), rain_db[i], arrival)
  })
}
