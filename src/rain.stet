// How much signal rain takes from a link, by the method of ITU-R P.618, section 2.2.1.1.
import ./pointing { Sighting }
import ./scenario { Place, Satellite }

// The Earth's radius as it seems to a radio wave, which the air bends.
pub const effective_radius_km = 8500.0

pub const ln_reference_percent = 0.01.ln()

// The part of the method that's the same for every satellite.
pub data Climate {
  ln_rain_rate: F64,
  rain_depth_km: F64,  // Zero for a site that's above the rain.
  into_tropics: F64,   // Degrees inside the 36th parallels, or zero outside them.
  outage_percent: F64,
  ln_outage_percent: F64,
}

pub inline fn depth_over(place: Place) -> F64 {
  max(place.rain_height_km - place.altitude_m / 1000.0, 0.0)
}

pub inline fn Climate.new(
  latitude: F64,
  rain_mm_h: F64,
  rain_depth_km: F64,
  availability_percent: F64,
) -> Climate {
  outage_percent = 100.0 - availability_percent
  Climate {
    ln_rain_rate: rain_mm_h.ln(),
    rain_depth_km,
    into_tropics: max(36.0 - latitude.abs(), 0.0),
    outage_percent,
    ln_outage_percent: outage_percent.ln(),
  }
}

// The part that's the same for every site.
pub data Band { frequency_ghz: F64, rain_k: F64, rain_alpha: F64 }

pub fn Band.new(satellite: Satellite) -> Band {
  Band {
    frequency_ghz: satellite.frequency_ghz,
    rain_k: satellite.rain_k,
    rain_alpha: satellite.rain_alpha,
  }
}

// A vector loop can't skip a satellite that has set, so it works on it as if it were just rising.
// The skyline rules it out later.
pub inline fn sine_above_horizon(sin_elevation: F64) -> F64 { max(sin_elevation, 1e-9) }

// Returns the length of a slanting path through a layer that follows the Earth's curve.
pub inline fn curved_path_km(depth_km: F64, sine: F64) -> F64 {
  2.0 * depth_km / ((sine * sine + 2.0 * depth_km / effective_radius_km).sqrt() + sine)
}

// Returns the loss in dB that's exceeded for 0.01% of the year (steps 2 to 9).
inline fn reference_loss(
  loss_per_km: F64,
  depth_km: F64,
  into_tropics: F64,
  frequency: F64,
  elevation: F64,
  sine: F64,
  cosine: F64,
) -> F64 {
  flat_km = depth_km / sine
  slant_km = if elevation >= 5.0 { flat_km } else { curved_path_km(depth_km, sine) }
  ground_km = slant_km * cosine

  // A storm is narrower than a long path, and isn't equally heavy all the way up.
  horizontal = 1.0
    + 0.78 * (ground_km * loss_per_km / frequency).sqrt()
    - 0.38 * (1.0 - (-2.0 * ground_km).exp())
  wet_loss = loss_per_km * min(slant_km / horizontal, flat_km)
  steepness = 31.0 * (1.0 - (-elevation / (1.0 + into_tropics)).exp())
  vertical = 1.0 + sine.sqrt() * (steepness * wet_loss.sqrt() / (frequency * frequency) - 0.45)
  wet_loss / vertical
}

// Returns the loss in dB, in the heaviest rain that the link has to work through.
pub inline fn Climate.loss(self, band: Band, seen: Sighting) -> F64 {
  elevation = max(seen.elevation, 0.0)
  sine = sine_above_horizon(seen.sin_elevation)
  cosine = if elevation > 0.0 { seen.cos_elevation } else { 1.0 }
  tropics = @into_tropics
  loss_per_km = band.rain_k * (band.rain_alpha * @ln_rain_rate).exp()
  reference = reference_loss(
    loss_per_km, @rain_depth_km, tropics, band.frequency_ghz, elevation, sine, cosine,
  )

  // Step 10 scales that to the share of the year for which the site may be cut off.
  (outage, ln_outage) = (@outage_percent, @ln_outage_percent)
  low_angle = if elevation >= 25.0 { 0.0 } else { 1.8 - 4.25 * sine }
  beta = if (outage < 1.0) & (tropics > 0.0) { 0.005 * tropics + low_angle } else { 0.0 }
  power = 0.655 + 0.033 * ln_outage - 0.045 * reference.ln() - beta * (1.0 - outage) * sine
  scaled = reference * (power * (ln_reference_percent - ln_outage)).exp()
  if reference == 0.0 { 0.0 } else { scaled }
}
