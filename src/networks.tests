// Made-up networks that are like real ones, which a test's generated values seldom are.
import random { Rng }
import ./model
import ./samples
import ./scenario {
  Decibels, Degrees, Dish, Equipment, Installed, Meters, Obstacle, Satellite, Scenario, Site,
}

fn number_in(edit rng: Rng, low: F64, high: F64, places: Int) -> F64 {
  (low + (high - low) * rng.float()).round_to(places)
}

fn one_of<T: Copy>(edit rng: Rng, items: [T]) -> T { items[rng.below(items.size)] }

fn any_obstacle(edit rng: Rng) -> Obstacle {
  Obstacle {
    from_azimuth: Degrees.units(rng.below(36_001)),
    to_azimuth: Degrees.units(rng.below(36_001)),
    elevation: Degrees.units(rng.below(7000)),
  }
}

fn any_site(edit rng: Rng, number: Int, bandwidths: [Int]) -> Site {
  places = one_of(edit rng, [2, 4, 4, 4, 7, 12])
  Site {
    name: "{one_of(edit rng, ["Suva", "Nouméa", "Pago Pago, West", "Tab\tBay", "A \"B\""])} {number}",
    latitude: number_in(edit rng, -40.0, 25.0, places),
    longitude: number_in(edit rng, 100.0, 180.0, places) * one_of(edit rng, [1.0, 1.0, 1.0, -1.0]),
    altitude_m: number_in(edit rng, -10.0, 900.0, 0),
    rain_mm_h: number_in(edit rng, 0.0, 150.0, 1),
    rain_height_km: number_in(edit rng, 0.5, 5.3, 2),
    availability_percent: one_of(edit rng, [98.0, 99.5, 99.9, 99.99, 99.123456789]),
    margin_db: Decibels.units(rng.below(1200)),
    bandwidth: one_of(edit rng, bandwidths),
    obstacles: List.filled_by(rng.below(4), _ => any_obstacle(edit rng)),
  }
}

fn any_satellite(edit rng: Rng, number: Int, capacity: Int) -> Satellite {
  (frequency_ghz, power, rain_k, rain_alpha) = one_of(edit rng, [
    (3.9, 39.0, 0.0002, 1.4),
    (12.2, 49.0, 0.025, 1.15),
    (19.7, 55.0, 0.091, 1.02),
  ])
  Satellite {
    ..samples.satellite(),
    name: "Tern {number}",
    longitude: one_of(edit rng, [
      110.0,
      140.0,
      172.5,
      -160.0,
      number_in(edit rng, -180.0, 180.0, 1),
    ]),
    capacity,
    frequency_ghz,
    eirp_dbw: power + one_of(edit rng, [0.0, 0.005, number_in(edit rng, -6.0, 3.0, 1)]),
    rain_k,
    rain_alpha,
  }
}

fn any_dish(edit rng: Rng, number: Int) -> Dish {
  Dish {
    name: "Dish {number}",
    diameter_m: Meters.units(one_of(edit rng, [
      60,
      120,
      240,
      rng.between(30, 900),
      rng.between(30, 900),
    ])),
    efficiency: number_in(edit rng, 0.5, 0.7, 2),
    noise_k: one_of(edit rng, [100.0, 110.0, 125.0, 2000.0]),
  }
}

// Capacity is about what's asked for, so that satellites fill up and sites have to be moved. Some
// satellites are twins or nearly so, and some dishes are the same size, so that ties come up.
pub fn network(seed: Int, site_count: Size, satellite_count: Size, dish_count: Size) -> Scenario {
  var rng = random.new(seed)
  unit = one_of(edit rng, [1, 1, 1, 300, 1 << 40])
  bandwidths =
    one_of<List<Int>>(edit rng, [[1], [1, 1, 1, 2, 2, 4, 10, 25], [2, 3, 5]]).map(n => n * unit)
  sites = List.filled_by(site_count, number => any_site(edit rng, number, bandwidths))
  share = sites.sum(site => site.bandwidth) / max(satellite_count, 1)
  Scenario {
    sites,
    satellites: List.filled_by(satellite_count, number => {
      capacity = share * rng.between(20, 130) / 100
      any_satellite(edit rng, number, capacity)
    }),
    dishes: List.filled_by(dish_count, number => any_dish(edit rng, number)),
  }
}

// Most of these dishes are working, and some are larger than they need be. They crowd onto the
// satellites that are listed first, so that others have room to move to.
pub fn installed(seed: Int, scenario: Scenario) -> Installed {
  var rng = random.new(seed)
  (share, broken) = (one_of(edit rng, [0.3, 0.7, 0.9, 1.0]), one_of(edit rng, [0.0, 0.1, 0.5]))
  model.prospects_of(scenario).map(prospects => {
    if prospects.is_empty() or scenario.dishes.is_empty() or not rng.chance(share) { return none }

    (start, any_dish) = (rng.below(rng.below(prospects.size) + 1), rng.below(scenario.dishes.size))
    satellite = start + (prospects[start..].find_where(each => each.dish is not none) else 0)
    dish = if rng.chance(broken) { any_dish } else { prospects[satellite].dish else any_dish }
    Equipment { satellite: u32(satellite), dish: u32(dish) }
  })
}

// Marks a few, many or all of the sites.
pub fn with_marks(seed: Int, take scenario: Scenario) -> Scenario {
  var rng = random.new(~seed)  // The same numbers would mark just the ones that are installed.
  share = one_of(edit rng, [0.05, 0.2, 0.2, 0.5, 1.0])
  for edit site in scenario.sites {
    if rng.chance(share) { site.can_visit = :no }
  }

  scenario
}
