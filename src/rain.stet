// How much signal rain takes from each site, by the method of ITU-R P.618, section 2.2.1.1.
import ./pointing { Sightings }
import ./scenario { Satellite, Site }

// The Earth's radius as it seems to a radio wave, which the air bends.
const effective_radius_km = 8500.0

// The part of the method that's the same for every satellite, as columns.
pub type Climates {
  ln_rain_rate: List<F64>,
  rain_depth_km: List<F64>,  // Zero for a site that's above the rain.
  into_tropics: List<F64>,   // Degrees inside the 36th parallels, or zero outside them.
  outage_percent: List<F64>,
  ln_outage_percent: List<F64>,
}

pub fn Climates.new(sites: [Site]) -> Climates {
  outage_percent = sites.map(site => 100.0 - site.availability_percent)
  Climates {
    ln_rain_rate: sites.map(site => site.rain_mm_h.ln()),
    rain_depth_km: sites.map(site => max(site.rain_height_km - site.altitude_m / 1000.0, 0.0)),
    into_tropics: sites.map(site => max(36.0 - site.latitude.abs(), 0.0)),
    ln_outage_percent: outage_percent.map(percent => percent.ln()),
    outage_percent,
  }
}

// A vector loop can't skip a satellite that has set, so it works on it as if it were just rising.
// The skyline rules it out later.
pub inline fn sine_above_horizon(sin_elevation: F64) -> F64 { max(sin_elevation, 1e-9) }

// Returns the length of a slanting path through a layer that follows the Earth's curve.
pub inline fn curved_path_km(depth_km: F64, sine: F64) -> F64 {
  2.0 * depth_km / ((sine * sine + 2.0 * depth_km / effective_radius_km).sqrt() + sine)
}

// Returns the loss in dB that's exceeded for 0.01% of the year (steps 2 to 9).
inline fn reference_loss(
  loss_per_km: F64,
  depth_km: F64,
  into_tropics: F64,
  frequency: F64,
  elevation: F64,
  sine: F64,
  cosine: F64,
) -> F64 {
  flat_km = depth_km / sine
  slant_km = if elevation >= 5.0 { flat_km } else { curved_path_km(depth_km, sine) }
  ground_km = slant_km * cosine

  // A storm is narrower than a long path, and isn't equally heavy all the way up.
  horizontal = 1.0
    + 0.78 * (ground_km * loss_per_km / frequency).sqrt()
    - 0.38 * (1.0 - (-2.0 * ground_km).exp())
  wet_loss = loss_per_km * min(slant_km / horizontal, flat_km)
  steepness = 31.0 * (1.0 - (-elevation / (1.0 + into_tropics)).exp())
  vertical = 1.0 + sine.sqrt() * (steepness * wet_loss.sqrt() / (frequency * frequency) - 0.45)
  wet_loss / vertical
}

// Returns each site's loss in dB, in the heaviest rain that its link has to work through.
pub simd fn Climates.losses(self, satellite: Satellite, seen: Sightings) -> List<F64> {
  ln_reference_percent = 0.01.ln()
  var losses = List.filled(@ln_rain_rate.size, 0.0)
  for i in 0..losses.size {
    elevation = max(seen.elevation[i], 0.0)
    sine = sine_above_horizon(seen.sin_elevation[i])
    cosine = if elevation > 0.0 { seen.cos_elevation[i] } else { 1.0 }
    tropics = @into_tropics[i]
    loss_per_km = satellite.rain_k * (satellite.rain_alpha * @ln_rain_rate[i]).exp()
    reference = reference_loss(
      loss_per_km,
      @rain_depth_km[i],
      tropics,
      satellite.frequency_ghz,
      elevation,
      sine,
      cosine,
    )

    // Step 10 scales that to the share of the year for which the site may be cut off.
    (outage, ln_outage) = (@outage_percent[i], @ln_outage_percent[i])
    low_angle = if elevation >= 25.0 { 0.0 } else { 1.8 - 4.25 * sine }
    beta = if (outage < 1.0) & (tropics > 0.0) { 0.005 * tropics + low_angle } else { 0.0 }
    power = 0.655 + 0.033 * ln_outage - 0.045 * reference.ln() - beta * (1.0 - outage) * sine
    scaled = reference * (power * (ln_reference_percent - ln_outage)).exp()
    losses[i] = if reference == 0.0 { 0.0 } else { scaled }
  }

  losses
}
