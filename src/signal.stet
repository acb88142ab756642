// The link budget: how much signal each site has to spare in rain, with each dish.
import math { pi }
import ./pointing { Sightings }
import ./rain
import ./scenario { Dish, Satellite }

const boltzmann = 1.380649e-23
const air_depth_km = 6.0

// Whatever absorbs the signal also radiates noise, as a body at this temperature.
const sky_kelvins = 275.0

// Vector loops use ln and exp, so this is the natural logarithm of one decibel.
const ln_per_db = 10.0.ln() / 10.0

// The part of one satellite's budget that's the same for every dish, as a column for each term.
pub type Arrivals {
  flux_db: List<F64>,  // In watts per square meter, after the air and the rain.
  sky_noise_k: List<F64>,
}

pub simd fn Arrivals.new(satellite: Satellite, seen: Sightings, rain_db: [F64]) -> Arrivals {
  air_db_per_km = satellite.air_loss_db / rain.curved_path_km(air_depth_km, 1.0)
  var flux_db = List.filled(rain_db.size, 0.0), sky_noise_k = List.filled(rain_db.size, 0.0)
  for i in 0..rain_db.size {
    air_km = rain.curved_path_km(air_depth_km, rain.sine_above_horizon(seen.sin_elevation[i]))
    absorbed_db = air_db_per_km * air_km + rain_db[i]
    meters = seen.distance_km[i] * 1000.0
    flux_db[i] = satellite.eirp_dbw - (4.0 * pi * meters * meters).ln() / ln_per_db - absorbed_db
    sky_noise_k[i] = sky_kelvins * (1.0 - (-absorbed_db * ln_per_db).exp())
  }

  Arrivals { flux_db, sky_noise_k }
}

// Returns by how many hundredths of a dB each site's signal is above what a modem needs. They're
// rounded down, so a dish that falls just short never passes.
pub simd fn Arrivals.spare_hundredths(self, satellite: Satellite, dish: Dish) -> List<i32> {
  area = dish.efficiency * pi * F64(dish.diameter_m) * F64(dish.diameter_m) / 4.0
  watts_per_kelvin = boltzmann * satellite.carrier_mhz * 1e6
  fixed_db = (area / watts_per_kelvin).ln() / ln_per_db - satellite.required_cn_db

  // A panic inside the loop would stop it from being vectorized, so misfits are counted instead.
  var spare = List.filled(@flux_db.size, i32(0)), misfits = 0
  for i in 0..spare.size {
    spare_db = @flux_db[i] + fixed_db - (dish.noise_k + @sky_noise_k[i]).ln() / ln_per_db
    hundredths = (spare_db * 100.0).floor()
    spare[i] = i32(hundredths.to_int_clamped(i32.min_value(), i32.max_value()))
    misfits += Int(F64(spare[i]) != hundredths)
  }

  if misfits > 0 { panic("the inputs' ranges keep a loss under 20 million dB") }
  spare
}
