// Estimates a satellite's offers to a batch of sites, in single precision and sixteen at a time.
//
// The formulas are those of pointing.stet, rain.stet and signal.stet. Each estimate allows for many
// times its own rounding error, and where that could change the answer, it gives none.
import math { pi }
import cpu/simd512
import ./grades
import ./ground { Column, Ground, batch_size, blank, block_count, block_size, ln_2 }
import ./offers { Offer, grade_shift, most_spare }
import ./rain
import ./rough { greater, lesser }
import ./signal
import ./survey { Survey }

// In place of an offer that has to be worked out exactly.
pub const unknown: Offer = -1

// The allowance for an angle, in hundredths of a degree. Within `steep` of the horizon the azimuth
// is that good too, but nearer the zenith it isn't.
const angle_allowance: F32 = 0.5
const steep: F32 = 8900.0

// The allowance for the signal is a fixed amount, plus a share of what the air and the rain absorb.
// That share grows toward the horizon and the zenith, where the sine or the cosine has few correct
// digits. Above `overhead` it has too few to use.
const fixed_allowance_db = 1e-4
const share_allowance: F32 = 2e-5
const edge_share_allowance: F32 = 3e-6
const overhead: F32 = 8990.0

// Signal strengths are given at this distance, which keeps them in range.
const usual_km = 40_000.0

const log2_per_db = signal.ln_per_db / ln_2

// The carrier-to-noise ratio that's to spare is `gain` divided by the noise, before any loss.
data DishTerms { gain: F32, noise_k: F32, grade: Offer }

pub type Estimator {
  x_km: F32,
  y_km: F32,
  log2_rain_k: F32,
  rain_alpha: F32,
  per_frequency: F32,
  air_db_per_km: F32,
  dishes: List<DishTerms>,  // The last that works is the one to use.
  weak: Offer,
  hidden: Offer,
}

pub fn Estimator.new(survey: Survey, satellite: Size) -> Estimator {
  (beam, dishes) = (survey.beams[satellite], survey.network.dishes)
  usual_m = usual_km * 1000.0
  flux_db = beam.carrier.eirp_dbw - (4.0 * pi * usual_m * usual_m).ln() / signal.ln_per_db
  by_size = dishes.sorted_indexes((a, b) => a.diameter_m < b.diameter_m)
  Estimator {
    x_km: F32(beam.slot.x_km),
    y_km: F32(beam.slot.y_km),
    log2_rain_k: F32(beam.band.rain_k.log2()),

    // However small it is, it has to turn no rain into no loss.
    rain_alpha: F32(max(beam.band.rain_alpha, 1e-20)),
    per_frequency: F32(1.0 / beam.band.frequency_ghz),
    air_db_per_km: F32(beam.carrier.air_db_per_km),
    dishes: by_size.reversed().map(dish => {
      receiver = survey.receivers[satellite][dish]
      DishTerms {
        gain: F32(((flux_db + receiver.gain_db + fixed_allowance_db) * signal.ln_per_db).exp()),
        noise_k: F32(receiver.noise_k),
        grade: i32(grades.grade_of_size(survey, dishes[dish].diameter_m) << grade_shift),
      }
    }),
    weak: i32(grades.weak_grade(survey) << grade_shift),
    hidden: i32(grades.hidden_grade(survey) << grade_shift),
  }
}

// The columns that each stage leaves for the next. A processor overlaps the passes of several short
// loops better than those of one long one.
pub type Scratch {
  azimuth: Column = blank,    // In hundredths of a degree.
  elevation: Column = blank,  // The same. Below the horizon, only its sign is right.
  sine: Column = blank,
  cosine: Column = blank,
  nearness: Column = blank,   // The signal's strength, as a share of that at `usual_km`.
  clearance: Column = blank,  // How far the satellite is from being hidden, or negative if it is.
  loss_per_km: Column = blank,
  rain_db: Column = blank,

  // These two are as good as they could be, and the signal may be worse by `doubt` hundredths.
  strength: Column = blank,
  sky_noise_k: Column = blank,
  doubt: Column = blank,

  gain: Column = blank,
  noise_k: Column = blank,
}

pub fn Scratch.new() -> Scratch { Scratch {} }

// Sets each site's offer, which is either exact, marked as doubtful, or `unknown`.
pub simd fn Estimator.estimate(
  self,
  ground: Ground,
  edit scratch: Scratch,
  edit out: [Offer; batch_size],
) {
  simd512.enable()
  scratch.sight(self, ground)
  scratch.clear_skyline(ground)
  scratch.find_rain(self, ground)
  scratch.find_arrival(self, ground)
  scratch.choose_dishes(self, edit out)
  scratch.finish(self, ground, edit out)
}

inline fn Scratch.sight(edit self, satellite: Estimator, ground: Ground) {
  (x_km, y_km) = (satellite.x_km, satellite.y_km)
  for i in 0..batch_size {
    (sin_longitude, cos_longitude) = (ground.sin_longitude[i], ground.cos_longitude[i])
    (sin_latitude, cos_latitude) = (ground.sin_latitude[i], ground.cos_latitude[i])
    outward = x_km.mul_add(cos_longitude, y_km.mul_add(sin_longitude, -ground.from_axis_km[i]))
    east = y_km.mul_add(cos_longitude, -x_km * sin_longitude)
    south = outward.mul_add(sin_latitude, ground.from_equator_km[i] * cos_latitude)
    up = outward.mul_add(cos_latitude, -ground.from_equator_km[i] * sin_latitude)

    level_squared = east.mul_add(east, south.mul_add(south, 1e-10))
    per_level = rough.inverse_sqrt(level_squared)
    per_distance = rough.inverse_sqrt(up.mul_add(up, level_squared))
    @sine[i] = up * per_distance
    @cosine[i] = level_squared * per_level * per_distance
    @nearness[i] = per_distance * per_distance * F32(usual_km * usual_km)

    // These two hold the bearing's sine and cosine until the next loop.
    @azimuth[i] = east * per_level
    @elevation[i] = south * per_level
  }

  for i in 0..batch_size {
    (east, south) = (@azimuth[i], @elevation[i])
    off_meridian = rough.angle(east.abs(), south.abs())
    from_north = if south > 0.0 { 18_000.0 - off_meridian } else { off_meridian }
    @azimuth[i] = if east < 0.0 { 36_000.0 - from_north } else { from_north }
    @elevation[i] = rough.angle(@sine[i], @cosine[i])

    // One that's lower is hidden, and is worked on as if it were just rising.
    @sine[i] = greater(@sine[i], 5e-5)
  }
}

inline fn Scratch.clear_skyline(edit self, ground: Ground) {
  for block in 0..block_count {
    first = block * block_size
    var clearance = [F32(0); block_size]
    for k in 0..block_size { clearance[k] = @elevation[first + k] - 0.5 }
    for walls in ground.walls[ground.wall_starts[block]..ground.wall_starts[block + 1]] {
      for k in 0..block_size {
        turn = (@azimuth[first + k] - walls.middle[k]).abs()
        beside = lesser(turn, 36_000.0 - turn) - walls.reach[k]
        clearance[k] = lesser(clearance[k], greater(beside, @elevation[first + k] - walls.top[k]))
      }
    }

    for k in 0..block_size { @clearance[first + k] = clearance[k] }
  }
}

// Returns half the divisor of `rain.curved_path_km`.
inline fn curved_sine(depth_km: F32, sine: F32) -> F32 {
  (depth_km.mul_add(F32(2.0 / rain.effective_radius_km), sine * sine).sqrt() + sine) * 0.5
}

inline fn Scratch.find_rain(edit self, satellite: Estimator, ground: Ground) {
  for i in 0..batch_size {
    power = satellite.rain_alpha.mul_add(ground.log2_rain_rate[i], satellite.log2_rain_k)
    @loss_per_km[i] = rough.exp2(greater(power, -50.0))
  }

  per_frequency = satellite.per_frequency
  for i in 0..batch_size {
    (depth_km, sine, loss_per_km) = (ground.rain_depth_km[i], @sine[i], @loss_per_km[i])
    curved = curved_sine(depth_km, sine)
    slope = if @elevation[i] >= 500.0 { sine } else { curved }
    ground_km = depth_km * @cosine[i] / slope
    narrowing = rough.exp2(greater(ground_km * F32(-2.0 / ln_2), -50.0))
    horizontal =
      (ground_km * loss_per_km * per_frequency).sqrt().mul_add(0.78, narrowing.mul_add(0.38, 0.62))
    @rain_db[i] = greater(loss_per_km * depth_km / greater(slope * horizontal, sine), 1e-15)
  }

  steepest = 31.0 * per_frequency * per_frequency
  for i in 0..batch_size {
    (wet_loss, sine) = (@rain_db[i], @sine[i])
    rise = greater(@elevation[i], 0.0) * F32(-0.01 / ln_2) / (1.0 + ground.into_tropics[i])
    steepness = rough.exp2(greater(rise, -50.0)).mul_add(-steepest, steepest)
    root_loss = wet_loss * rough.inverse_sqrt(wet_loss)
    @rain_db[i] = wet_loss / sine.sqrt().mul_add(steepness.mul_add(root_loss, -0.45), 1.0)
  }

  for i in 0..batch_size {
    low_angle = if @elevation[i] >= 2500.0 { 0.0 } else { @sine[i].mul_add(-4.25, 1.8) }
    beta = ground.into_tropics[i].mul_add(0.005, low_angle)
    offset = (beta * @sine[i]).mul_add(ground.outage_beta[i], ground.outage_offset[i])
    @rain_db[i] = rough.exp2(rough.log2(@rain_db[i]).mul_add(ground.outage_slope[i], offset))
  }
}

inline fn Scratch.find_arrival(edit self, satellite: Estimator, ground: Ground) {
  air_db = satellite.air_db_per_km * F32(signal.air_depth_km)
  for i in 0..batch_size {
    sine = @sine[i]
    absorbed_db = air_db / curved_sine(F32(signal.air_depth_km), sine) + @rain_db[i]

    // Subtracting from this number's bits gives a reciprocal, or up to 13% more.
    per_edge = F32.from_bits(0x7f00_0000 -% lesser(sine, greater(@cosine[i], 1e-3)).bits())
    share = per_edge.mul_add(edge_share_allowance, share_allowance)
    least_db = absorbed_db.mul_add(-share, absorbed_db)

    // No dish can work through a loss of 2^94.
    passed = rough.exp2(greater(least_db * F32(-log2_per_db), -94.0))
    @strength[i] = passed * @nearness[i] * ground.margin_share[i]
    @sky_noise_k[i] = passed.mul_add(F32(-signal.sky_kelvins), F32(signal.sky_kelvins))

    // Absorbing some share more adds at most that share to the noise, which is 4.35 dB times it.
    @doubt[i] = share.mul_add(absorbed_db.mul_add(200.0, 870.0), F32(200.0 * fixed_allowance_db))
  }
}

inline fn Scratch.choose_dishes(edit self, satellite: Estimator, edit out: [Offer; batch_size]) {
  for block in 0..block_count {
    first = block * block_size
    var gain = [F32(1); block_size], noise_k = [F32(1); block_size]
    var grade = [satellite.weak; block_size]
    for dish in satellite.dishes {
      for k in 0..block_size {
        works = @strength[first + k].mul_add(dish.gain, -dish.noise_k) >= @sky_noise_k[first + k]
        gain[k] = if works { dish.gain } else { gain[k] }
        noise_k[k] = if works { dish.noise_k } else { noise_k[k] }
        grade[k] = if works { dish.grade } else { grade[k] }
      }
    }

    for k in 0..block_size {
      @gain[first + k] = gain[k]
      @noise_k[first + k] = noise_k[k]
      out[first + k] = grade[k]
    }
  }
}

inline fn Scratch.finish(
  self,
  satellite: Estimator,
  ground: Ground,
  edit out: [Offer; batch_size],
) {
  for i in 0..batch_size {
    // In hundredths of a dB beyond the margin. They mean nothing if no dish works.
    ratio = greater(@strength[i] * @gain[i], 1e-20) / (@noise_k[i] + @sky_noise_k[i])
    most = rough.log2(ratio) * F32(100.0 / log2_per_db)
    (high, low) = (most.floor(), (most - @doubt[i]).floor())
    lack = most_spare -% rough.floor(high + ground.margin[i])
    offer = out[i] +% lack *% 2 +% i32(high != low)

    // The rain model jumps at 5° and at 25°.
    elevation = @elevation[i]
    is_at_jump = ((elevation - 1500.0).abs() - 1000.0).abs() < angle_allowance
    is_weak = out[i] == satellite.weak
    is_sure = is_weak | ((low >= 0.0) & (high - low <= 1.0))
    is_clear = @clearance[i] > angle_allowance
    is_hidden = @clearance[i] < -angle_allowance
    is_too_steep = elevation > if ground.highest_wall[i] + 2.0 > steep { steep } else { overhead }

    if_clear = if is_clear & is_sure & (not is_at_jump) {
      if is_weak { out[i] } else { offer }
    } else {
      unknown
    }

    out[i] = if is_too_steep { unknown } else if is_hidden { satellite.hidden } else { if_clear }
  }
}
