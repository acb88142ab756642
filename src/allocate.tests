// Whole plans for new branches, and plans that are finished from wrong estimates.
import random
import ./crowds { crowded_network, most_units }
import ./fairness
import ./layouts { Branch, Layout, satellites_given, satellites_in, seeing }
import ./plain
import ./puzzles { DishNumber, Guess, Sketch, SmallBandwidth, SmallCount }
import ./samples
import ./scenario { Satellite, Scenario }
import ./work { Work }

test "sites take the satellite with the smallest dish until it's full" {
  sites = List.filled(4, seeing([0, 1]))
  expect satellites_given([2, 1], sites) == [0, 0, 1, none]
}

test "a hidden satellite isn't used, though it has room" {
  expect satellites_given([9, 9], [seeing([1]), seeing([])]) == [1, none]
}

test "when capacity is short, two small sites come before one large one" {
  sites: List<Branch> = [seeing([0], 10), seeing([0], 5), seeing([0], 5)]
  expect satellites_given([10], sites) == [none, 0, 0]
}

test "between equal dishes, the satellite with more spare signal wins" {
  stronger = Satellite { ..samples.satellite(), eirp_dbw: 49.0 }
  survey = samples.survey_of(Scenario {
    sites: [samples.site()],
    satellites: [samples.satellite(), stronger, samples.satellite()],
    dishes: [samples.dish()],
  })

  expect satellites_in(make_plan(survey)) == [1]
}

test "the largest bandwidths don't overflow" {
  most = Int.max_value()
  expect satellites_given([most], [seeing([0], most), seeing([0], most)]) == [0, none]
}

test "there may be no sites, no satellites or no capacity" {
  expect satellites_given([5], []).is_empty()
  expect satellites_given([], [seeing([0])]) == [none]
  expect satellites_given([0], [seeing([0])]) == [none]
}

test "a site moves aside for one that sees only its satellite" {
  expect satellites_given([1, 1], [seeing([0, 1]), seeing([0])]) == [1, 0]
}

test "a chain of moves makes room" {
  sites: List<Branch> = [seeing([0, 1]), seeing([1, 2]), seeing([2, 3]), seeing([0])]
  expect satellites_given([1, 1, 1, 1], sites) == [1, 2, 3, 0]
}

test "several small sites move for a large one" {
  sites: List<Branch> = [seeing([0], 3), seeing([0, 1]), seeing([0, 1]), seeing([0, 2])]
  expect satellites_given([3, 2, 1], sites) == [0, 1, 1, 2]
}

test "the site whose dish grows least is the one that moves" {
  sites: List<Branch> = [seeing([0, 2]), seeing([0, 1]), seeing([0])]
  expect satellites_given([2, 1, 1], sites) == [0, 1, 0]
}

test "a small site moves aside when the first in line is too large to" {
  sites: List<Branch> = [seeing([0, 1], 2), seeing([0, 1]), seeing([0], 2)]
  expect satellites_given([4, 1], sites) == [0, 1, 0]
}

test "moves that don't make enough room are undone, so another satellite can be tried" {
  sites: List<Branch> = [seeing([0], 2), seeing([0, 1], 2), seeing([1, 2], 2), seeing([0, 1], 4)]
  expect satellites_given([4, 4, 2], sites) == [0, 0, 2, 1]
}

test "a site takes a smaller dish when moves leave room for it" {
  sites: List<Branch> = [seeing([0, 1]), seeing([0, 1], 3), seeing([0], 3)]
  expect satellites_given([4, 9], sites) == [0, 1, 0]
}

// The search for the site on satellite 0 finds that satellite 1's sites can only go to 2, while 2
// is busy making room. It then fails for a reason that has nothing to do with either.
test "a site that there's no room for doesn't shut out those on another satellite" {
  seated = [seeing([0]), seeing([0, 2])].list()
    + List.filled(21, seeing([1, 2]))
    + List.filled(21, seeing([2, 3]))
    + List.filled(21, seeing([3, 4]))
  latecomers = [seeing([0], 2)].list() + List.filled(10, seeing([1], 2))
  given = satellites_given([2, 20, 22, 21, 100], seated + latecomers)
  expect given[seated.size] is none and given.count(satellite => satellite is none) == 1
}

test "room that turns up late goes to the site that's listed first" {
  sites: List<Branch> = [
    seeing([0, 1, 3], 4),
    seeing([2, 3], 3),
    seeing([0, 1, 3], 5),
    seeing([1, 3], 5),
    seeing([1, 2], 5),
    seeing([0, 1, 2], 5),
    seeing([0, 1], 3),
  ]

  expect satellites_given([5, 8, 5, 7], sites) == [3, 3, 0, 1, 2, none, 1]
}

test "or to the one that needs less bandwidth" {
  sites: List<Branch> = [
    seeing([0, 1], 7),
    seeing([0, 1, 2], 7),
    seeing([1, 3], 4),
    seeing([1, 3], 5),
    seeing([2, 3], 5),
    seeing([1, 2], 6),
  ]

  expect satellites_given([13, 8, 3, 9], sites) == [0, none, 3, 3, none, 1]
}

test "every plan keeps the rules" (sketches: List<Sketch>, capacities: [SmallCount; 4]) {
  layout = Layout {
    capacities: capacities.map(n => n * 2),
    branches: sketches.map(sketch => sketch.branch()),
  }

  (scenario, survey) = (layout.scenario(), layout.survey())
  confirmed = make_plan(survey)
  var room = capacities.map(n => n * 2)
  for site, sketch in sketches {
    own = confirmed.plan.satellite_of(site) else continue
    expect sketch.sees[own]
    expect confirmed.cards[site] is some(card)
      and card.dish == plain.smallest_dish(scenario, site, own)
    room[own] -= sketch.bandwidth
  }

  expect room.all(units => units >= 0)
  for site, sketch in sketches {
    for satellite in 0..4 {
      if not sketch.sees[satellite] or room[satellite] < sketch.bandwidth { continue }
      dish = plain.smallest_dish(scenario, site, satellite) else continue
      expect confirmed.cards[site] is some(card) and card.dish <= dish
    }
  }
}

test "a site that wrong estimates put on a satellite that it can't use is moved or left out" {
  weak = seeing([0]).with_margin(100)
  survey = Layout { capacities: [3, 1], branches: [seeing([1]), seeing([]), weak] }.survey()

  // Until they're set, the grades say that the smallest dish works everywhere.
  var plan = Plan(survey)
  for site in 0..3 { plan.assign(site, 0) }

  confirmed = finish(plan, [0, 1, 2])
  expect satellites_in(confirmed) == [1, none, none]
  expect confirmed.plan.room[..2] == [3, 0]
}

test "a site that wrong estimates left out is connected" {
  survey = Layout { capacities: [1, 1], branches: [seeing([1]), seeing([])] }.survey()
  var plan = Plan(survey)
  for site in 0..2 {
    for satellite in 0..2 {
      plan.grades.set(site, satellite, grades.hidden_grade(survey))
    }
  }

  expect satellites_in(finish(plan, [0, 1])) == [1, none]
}

test "whatever the estimates say, finishing ends, and leaves out no site that there's room for" (
  guesses: List<Guess>,
  capacities: [SmallCount; 4],
) {
  branches = guesses.map(guess => guess.sketch.branch())
  layout = Layout { capacities: capacities.map(n => n * 2), branches }
  (scenario, survey) = (layout.scenario(), layout.survey())
  var plan = Plan(survey)
  for site, guess in guesses {
    for satellite, grade in guess.grades {
      plan.grades.set(site, satellite, grade % (grades.hidden_grade(survey) + 1))
    }

    if guess.satellite is some(satellite) and plan.room[satellite] >= guess.sketch.bandwidth {
      plan.assign(site, satellite)
    }
  }

  confirmed = finish(plan, plan.groups.serving_order(survey))
  for site, given in satellites_in(confirmed) {
    sketch = guesses[site].sketch
    if given is some(own) {
      expect sketch.sees[own]
      expect confirmed.cards[site] is some(card)
        and card.dish == plain.smallest_dish(scenario, site, own)
      continue
    }

    for satellite in 0..4 {
      if sketch.sees[satellite] and plain.smallest_dish(scenario, site, satellite) is not none {
        expect confirmed.plan.room[satellite] < sketch.bandwidth
      }
    }
  }
}

// By Hall's theorem, the most that can be connected is the tightest of these limits: for some set
// of satellites, their capacity plus the sites that can use one outside it.
test "with equal bandwidths, as many sites are connected as any plan could" (
  views: List<[Bool; 4]>,
  capacities: [SmallCount; 4],
  bandwidth: SmallBandwidth,
) {
  sites = views.map(sees => Sketch { sees, bandwidth, margin: 0 }.branch())
  connected = satellites_given(capacities.map(n => n), sites).count(given => given is not none)
  limits = List.filled_by(16, set => {
    inside = [0, 1, 2, 3].filter(satellite => ((set >> satellite) & 1) == 1)
    outside = [0, 1, 2, 3].filter(satellite => not inside.has(satellite))
    inside.sum(satellite => capacities[satellite] / bandwidth)
      + views.count(sees => outside.any(satellite => sees[satellite]))
  })

  expect connected == limits.min()
}

// Each satellite may waste a little less room than one site needs, and no more.
test "with mixed bandwidths, a plan falls short of the best by less than a site per satellite" (
  seed: Int,
) {
  set_time_limit(120s)
  var rng = random.new(seed)
  for _ in 0..10 {
    (capacities, crowds) = crowded_network(edit rng)
    sites = crowds.flat_map(crowd => List.filled(crowd.count, seeing(crowd.sees, crowd.bandwidth)))
    connected = satellites_given(capacities, sites).count(given => given is not none)

    // No plan does better than to serve all the small sites that it can, and then the large ones.
    small = most_units(capacities, crowds.filter(crowd => crowd.bandwidth == 1))
    most = small + (most_units(capacities, crowds) - small) / 2
    expect most - capacities.size < connected <= most
  }
}

test "a working branch that wrong estimates moved to a hidden satellite gets its own back" {
  survey =
    Layout { capacities: [1, 1], branches: [seeing([0]).working_on(0), seeing([0])] }.survey()

  // Until they're set, the grades say that the smallest dish works everywhere.
  var plan = Plan(survey)
  plan.assign(0, 1)
  plan.assign(1, 0)
  expect satellites_in(finish(plan, [0, 1])) == [0, none]
}

test "whatever the estimates say, group 1 keeps a link, and no marked branch gets a visit" (
  guesses: List<(Guess, DishNumber)>,
  marks: u64,
  capacities: [SmallCount; 4],
) {
  var branches = guesses.map(((guess, dish)) => {
    branch = guess.sketch.branch()
    if guess.satellite is some(own) { branch.installed_on(own, dish) } else { branch }
  })

  if each(false, true) {
    for at, edit branch in branches {
      if ((marks >> (at % 64)) & 1) == 1 { branch = branch.marked() }
    }
  }

  survey = Layout { capacities: capacities.map(n => n * 2), branches }.survey()
  var plan = Plan(survey)
  plan.start_over()
  for site, (guess, _) in guesses {
    for satellite, grade in guess.grades {
      plan.grades.set(site, satellite, grade % (grades.hidden_grade(survey) + 1))
    }
  }

  confirmed = finish(plan, plan.groups.serving_order(survey))
  for site, given in satellites_in(confirmed) {
    if given is some(own) {
      expect guesses[site].0.sketch.sees[own]
      expect branches[site].site.can_visit == :yes or not Work(confirmed, site).needs_visit()
    } else {
      expect confirmed.plan.groups.of(site) != :kept
    }
  }
}

// Each that moves for a smaller dish leaves room for the next.
test "no move for a smaller dish takes the room that a held branch could have" {
  seated: List<(Branch, Size?)> = [
    (seeing([0, 2]).working_on(2), 0),
    (seeing([2]).marked().working_on(2), none),
    (seeing([1, 2, 4]).working_on(4), 2),
    (seeing([2, 3, 4]).working_on(4), 3),
    (seeing([0, 1]), 1),
    (seeing([4]), 4),
    (seeing([4]), 4),
    (seeing([3]), none),
  ]

  layout = Layout { capacities: [2, 1, 1, 1, 2], branches: seated.map(((branch, _)) => branch) }
  survey = layout.survey()
  var plan = Plan(survey)
  for site, (_, seat) in seated {
    correct(edit plan, site)
    plan.assign(site, seat else continue)
  }

  fairness.expect_lasting(layout, finish(plan, plan.groups.serving_order(survey)))
}
