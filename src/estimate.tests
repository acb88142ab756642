import random { Rng }
import ./networks
import ./samples
import ./scenario { Decibels, Degrees, Dish, Meters, Obstacle, Satellite, Scenario, Site }

// Checks every estimate against the exact offer, and returns how many were unknown.
fn check(scenario: Scenario) -> Int {
  survey = samples.survey_of(scenario)
  var scratch = Scratch(), estimates = [unknown; batch_size], unknowns = 0
  for batch in List.filled_by(scenario.sites.size, site => u32(site)).chunks(batch_size) {
    ground = Ground(survey.network.sites, batch)
    for satellite in 0..scenario.satellites.size {
      Estimator(survey, satellite).estimate(ground, edit scratch, edit estimates)
      for at, site in batch {
        (estimate, exact) = (estimates[at], offers.exact_offer(survey, site, satellite))
        if estimate == unknown {
          unknowns += 1
        } else if estimate % 2 == 1 {
          expect exact == estimate - 1 or exact == estimate + 1
        } else {
          expect exact == estimate
        }
      }
    }
  }

  unknowns
}

test "an estimate is never wrong on a realistic network, and is seldom unknown" (seed: Int) {
  expect check(networks.network(seed, 150, 4, 6)) < 30
}

test "nor is it wrong for numbers from anywhere in their ranges" (scenario: Scenario) {
  _ = check(scenario)
}

test "nor for a downpour with the satellite straight overhead" {
  site = Site { ..samples.site(), latitude: 0.0, longitude: -75.586, availability_percent: 95.0 }
  satellite = Satellite {
    ..samples.satellite(),
    longitude: site.longitude + each(0.0, 1e-4, 0.01, 0.1, 2.0),
    required_cn_db: -100.0,
    rain_k: 0.7,
    rain_alpha: each(1.5, 1.7, 1.9),
  }

  _ = check(Scenario { sites: [site], satellites: [satellite], dishes: [samples.dish()] })
}

// Favors each end, and gives every order of magnitude its turn.
fn anywhere(edit rng: Rng, low: F64, high: F64) -> F64 {
  match rng.below(6) {
    0 => low
    1 => high
    2 | 3 => low + (high - low) * rng.float().powi(8)
    else => low + (high - low) * rng.float()
  }
}

// Generated numbers seldom make a link that works, so the margin is set to where one just does.
test "nor for an extreme link whose angles and margin are right at their limits" (seed: Int) {
  var rng = random.new(seed)
  satellite = Satellite {
    ..samples.satellite(),
    longitude: rng.float() * 190.0 - 95.0,
    frequency_ghz: anywhere(edit rng, 1.0, 100.0),
    eirp_dbw: 100.0 - anywhere(edit rng, 0.0, 60.0),
    carrier_mhz: anywhere(edit rng, 0.001, 100.0),
    required_cn_db: anywhere(edit rng, -100.0, 10.0),
    air_loss_db: anywhere(edit rng, 0.0, 100.0),
    rain_k: anywhere(edit rng, 1e-300, 2.0),
    rain_alpha: anywhere(edit rng, 1e-300, 2.0),
  }

  dishes = List.filled_by(3, _ => Dish {
    ..samples.dish(),
    diameter_m: Meters.units(rng.below(10_000) / rng.between(1, 50) + 1),
    noise_k: anywhere(edit rng, 1.0, 100_000.0),
  })

  var sites = List.filled_by(batch_size, _ => {
    // The satellite is then at 90°, 25°, 5° or on the horizon.
    arc = [0.0, 57.12, 76.33, 81.3][rng.below(4)] + rng.normal() * rng.float().powi(4) * 2.0
    turn = rng.float() * 2.0 * pi
    latitude = (arc.to_radians().sin() * turn.sin()).asin().to_degrees()
    east = (arc.to_radians().sin() * turn.cos()).atan2(arc.to_radians().cos()).to_degrees()
    Site {
      ..samples.site(),
      latitude,
      longitude: (satellite.longitude + east).clamp(-180.0, 180.0),
      altitude_m: anywhere(edit rng, -500.0, 9000.0),
      rain_mm_h: anywhere(edit rng, 0.0, 1000.0),
      rain_height_km: anywhere(edit rng, 0.0, 20.0),
      availability_percent: 95.0 + anywhere(edit rng, 0.0, 4.9989),
    }
  })

  survey = samples.survey_of(Scenario { sites, satellites: [satellite], dishes })
  for at, edit site in sites {
    route = survey.route(at, 0)
    spare = survey.spare(route, rng.below(3)).units + rng.below(2)
    site.margin_db = Decibels.units(spare.clamp(0, 10_000))
    if rng.chance(0.5) { continue }

    edge = Degrees.units((route.link.azimuth.units + rng.between(-1, 1)).floor_mod(36_000))
    other = Degrees.units(rng.below(36_001))
    elevation = Degrees.units((route.link.elevation.units + rng.between(-1, 2)).clamp(0, 9000))
    (from_azimuth, to_azimuth) = if rng.chance(0.5) { (edge, other) } else { (other, edge) }
    site.obstacles.push(Obstacle { from_azimuth, to_azimuth, elevation })
  }

  _ = check(Scenario { sites, satellites: [satellite], dishes })
}
