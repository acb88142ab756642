// The link budget: how much signal a site has to spare in rain, with a dish.
import math { pi }
import cpu/simd512
import ./pointing { Sighting }
import ./rain
import ./scenario { Decibels, Dish, Satellite }

const boltzmann = 1.380649e-23
pub const air_depth_km = 6.0

// Whatever absorbs the signal also radiates noise, as a body at this temperature.
pub const sky_kelvins = 275.0

// Vector loops use ln and exp, so this is the natural logarithm of one decibel.
pub const ln_per_db = 10.0.ln() / 10.0

// The part of the budget that's the same for every site and dish.
pub data Carrier { eirp_dbw: F64, air_db_per_km: F64 }

pub fn Carrier.new(satellite: Satellite) -> Carrier {
  Carrier {
    eirp_dbw: satellite.eirp_dbw,
    air_db_per_km: satellite.air_loss_db / rain.curved_path_km(air_depth_km, 1.0),
  }
}

// What reaches a site, which is the same for every dish.
pub data Arrival {
  flux_db: F64,  // In watts per square meter, after the air and the rain.
  sky_noise_k: F64,
}

pub inline fn Carrier.arrival(self, seen: Sighting, rain_db: F64) -> Arrival {
  air_km = rain.curved_path_km(air_depth_km, rain.sine_above_horizon(seen.sin_elevation))
  absorbed_db = @air_db_per_km * air_km + rain_db
  meters = seen.distance_km * 1000.0
  Arrival {
    flux_db: @eirp_dbw - (4.0 * pi * meters * meters).ln() / ln_per_db - absorbed_db,
    sky_noise_k: sky_kelvins * (1.0 - (-absorbed_db * ln_per_db).exp()),
  }
}

// A dish on a satellite's carrier, which is the same for every site.
pub data Receiver { gain_db: F64, noise_k: F64 }

pub fn Receiver.new(satellite: Satellite, dish: Dish) -> Receiver {
  area = dish.efficiency * pi * F64(dish.diameter_m) * F64(dish.diameter_m) / 4.0
  watts_per_kelvin = boltzmann * satellite.carrier_mhz * 1e6
  Receiver {
    gain_db: (area / watts_per_kelvin).ln() / ln_per_db - satellite.required_cn_db,
    noise_k: dish.noise_k,
  }
}

// Returns whole hundredths. They're rounded down, so a dish that falls just short never passes.
inline fn rounded_down(spare_db: F64) -> F64 {
  claim if spare_db.abs() <= 3e7 { result <= spare_db * 100.0 < result + 1.001 }

  (spare_db * 100.0).floor()
}

inline fn spare_hundredths(signal_db: F64, noise_k: F64) -> F64 {
  rounded_down(signal_db - noise_k.ln() / ln_per_db)
}

fn out_of_range() -> never { panic("the inputs' ranges keep a loss under 20 million dB") }

// Returns how far the signal is above what a modem needs.
pub fn Receiver.spare(self, arrival: Arrival) -> Decibels {
  hundredths = spare_hundredths(arrival.flux_db + @gain_db, @noise_k + arrival.sky_noise_k)
  Decibels.units(hundredths.to_int(i32.min_value(), i32.max_value()) else out_of_range())
}

// Many arrivals, each with several receivers, as the columns that a vector loop needs.
pub type Receptions { signal_db: List<F64> = [], noise_k: List<F64> = [] }
  claim @noise_k.size == @signal_db.size

pub spec fn Receptions.size(self) -> Int { @signal_db.size }

spec fn Receptions.has(self, at: Int, arrival: Arrival, receiver: Receiver) -> Bool {
  0 <= at < @size()
    and identical(@signal_db[at], arrival.flux_db + receiver.gain_db)
    and identical(@noise_k[at], receiver.noise_k + arrival.sky_noise_k)
}

pub spec fn Receptions.holds(self, first: Int, arrival: Arrival, receivers: [Receiver]) -> Bool {
  every i, receiver in receivers { @has(first + i, arrival, receiver) }
}

pub fn Receptions.new(count: Size) -> Receptions {
  Receptions { signal_db: List.filled(count, 0.0), noise_k: List.filled(count, 0.0) }
}

pub inline fn Receptions.set(edit self, first: Size, arrival: Arrival, receivers: [Receiver]) {
  claim @size() == (old self).size() and @holds(first, arrival, receivers)
  claim every at in 0..first {
    identical(@signal_db[at], (old @signal_db)[at]) and identical(@noise_k[at], (old @noise_k)[at])
  }

  edit signal_db = @signal_db[first..first + receivers.size]
  edit noise_k = @noise_k[first..first + receivers.size]
  for i, receiver in receivers {
    signal_db[i] = arrival.flux_db + receiver.gain_db
    noise_k[i] = receiver.noise_k + arrival.sky_noise_k
  }
}

// Returns what `Receiver.spare` would for each, in hundredths of a dB.
pub simd fn Receptions.spares(self) -> List<i32> {
  claim result.size == @size()
  claim every i, spare in result {
    spare_hundredths(@signal_db[i], @noise_k[i]).to_int(i32.min_value(), i32.max_value())
      == Int(spare)
  }

  simd512.enable()

  // A panic inside the loop would stop it from being vectorized, so misfits are counted instead.
  var spares = List.filled(@signal_db.size, i32(0)), misfits = 0
  for i in 0..spares.size {
    hundredths = spare_hundredths(@signal_db[i], @noise_k[i])
    spares[i] = i32(hundredths.to_int_clamped(i32.min_value(), i32.max_value()))
    misfits += Int(F64(spares[i]) != hundredths)
  }

  if misfits > 0 { out_of_range() }
  spares
}
