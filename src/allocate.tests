import ./plain
import ./samples
import ./scenario { Bandwidth, Capacity, Degrees, Dish, Meters, Obstacle, Satellite, Site }

const slots: List<F64> = [150.0, 165.0, -170.0, -150.0]

// Each satellite is weaker than the one before it, and needs a larger dish.
fn scenario_of(capacities: [Capacity], take sites: List<Site>) -> Scenario {
  satellites = List.filled_by(capacities.size, i => Satellite {
    ..samples.satellite(),
    longitude: slots[i],
    capacity: capacities[i],
    eirp_dbw: 50.0 - 4.0 * F64(i),
  })

  dishes =
    List.filled_by(12, i => Dish { ..samples.dish(), diameter_m: Meters.units(30 * (i + 1)) })
  Scenario { sites, satellites, dishes }
}

// Returns a site with a mast in front of every satellite but these.
fn seeing(satellites: [Int], bandwidth: Bandwidth = 1) -> Site {
  var obstacles = List<Obstacle>()
  for satellite, slot in slots {
    if satellites.has(satellite) { continue }
    azimuth = to_degrees(plain.look(samples.site(), slot).azimuth)
    obstacles.push(Obstacle { from_azimuth: azimuth - 1, to_azimuth: azimuth + 1, elevation: 90 })
  }

  Site { ..samples.site(), bandwidth, obstacles }
}

fn to_degrees(angle: F64) -> Degrees { Degrees.from_float(angle, :down) else panic("it's finite") }

fn satellites_given(capacities: [Capacity], take sites: List<Site>) -> List<Size?> {
  make_plan(scenario_of(capacities, sites)).links.map(link => link?.satellite)
}

test "sites take the satellite with the smallest dish until it's full" {
  sites = List.filled(4, seeing([0, 1]))
  expect satellites_given([2, 1], sites) == [0, 0, 1, none]
}

test "a hidden satellite isn't used, though it has room" {
  expect satellites_given([9, 9], [seeing([1]), seeing([])]) == [1, none]
}

test "when capacity is short, two small sites come before one large one" {
  sites: List<Site> = [seeing([0], 10), seeing([0], 5), seeing([0], 5)]
  expect satellites_given([10], sites) == [none, 0, 0]
}

test "between equal dishes, the satellite with more spare signal wins" {
  stronger = Satellite { ..samples.satellite(), eirp_dbw: 49.0 }
  plan = make_plan(Scenario {
    sites: [samples.site()],
    satellites: [samples.satellite(), stronger, samples.satellite()],
    dishes: [samples.dish()],
  })

  expect plan.links[0]?.satellite == 1
}

test "the largest bandwidths don't overflow" {
  most = Int.max_value()
  expect satellites_given([most], [seeing([0], most), seeing([0], most)]) == [0, none]
}

test "there may be no sites, no satellites or no capacity" {
  expect satellites_given([5], []).is_empty()
  expect satellites_given([], [seeing([0])]) == [none]
  expect satellites_given([0], [seeing([0])]) == [none]
}
