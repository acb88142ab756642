import random { Rng }
import ./fairness { expect_fair_and_lasting_plan, expect_lasting }
import ./layouts { Branch, Layout, satellites_given, satellites_in, seeing }
import ./plain
import ./samples
import ./scenario { Bandwidth, Capacity, Satellite, Scenario }
import ./work { Work }

test "sites take the satellite with the smallest dish until it's full" {
  sites = List.filled(4, seeing([0, 1]))
  expect satellites_given([2, 1], sites) == [0, 0, 1, none]
}

test "a hidden satellite isn't used, though it has room" {
  expect satellites_given([9, 9], [seeing([1]), seeing([])]) == [1, none]
}

test "when capacity is short, two small sites come before one large one" {
  sites: List<Branch> = [seeing([0], 10), seeing([0], 5), seeing([0], 5)]
  expect satellites_given([10], sites) == [none, 0, 0]
}

test "between equal dishes, the satellite with more spare signal wins" {
  stronger = Satellite { ..samples.satellite(), eirp_dbw: 49.0 }
  survey = samples.survey_of(Scenario {
    sites: [samples.site()],
    satellites: [samples.satellite(), stronger, samples.satellite()],
    dishes: [samples.dish()],
  })

  expect satellites_in(make_plan(survey)) == [1]
}

test "the largest bandwidths don't overflow" {
  most = Int.max_value()
  expect satellites_given([most], [seeing([0], most), seeing([0], most)]) == [0, none]
}

test "there may be no sites, no satellites or no capacity" {
  expect satellites_given([5], []).is_empty()
  expect satellites_given([], [seeing([0])]) == [none]
  expect satellites_given([0], [seeing([0])]) == [none]
}

test "a site moves aside for one that sees only its satellite" {
  expect satellites_given([1, 1], [seeing([0, 1]), seeing([0])]) == [1, 0]
}

test "a chain of moves makes room" {
  sites: List<Branch> = [seeing([0, 1]), seeing([1, 2]), seeing([2, 3]), seeing([0])]
  expect satellites_given([1, 1, 1, 1], sites) == [1, 2, 3, 0]
}

test "several small sites move for a large one" {
  sites: List<Branch> = [seeing([0], 3), seeing([0, 1]), seeing([0, 1]), seeing([0, 2])]
  expect satellites_given([3, 2, 1], sites) == [0, 1, 1, 2]
}

test "the site whose dish grows least is the one that moves" {
  sites: List<Branch> = [seeing([0, 2]), seeing([0, 1]), seeing([0])]
  expect satellites_given([2, 1, 1], sites) == [0, 1, 0]
}

test "a small site moves aside when the first in line is too large to" {
  sites: List<Branch> = [seeing([0, 1], 2), seeing([0, 1]), seeing([0], 2)]
  expect satellites_given([4, 1], sites) == [0, 1, 0]
}

test "moves that don't make enough room are undone, so another satellite can be tried" {
  sites: List<Branch> = [seeing([0], 2), seeing([0, 1], 2), seeing([1, 2], 2), seeing([0, 1], 4)]
  expect satellites_given([4, 4, 2], sites) == [0, 0, 2, 1]
}

test "a site takes a smaller dish when moves leave room for it" {
  sites: List<Branch> = [seeing([0, 1]), seeing([0, 1], 3), seeing([0], 3)]
  expect satellites_given([4, 9], sites) == [0, 1, 0]
}

// The search for the site on satellite 0 finds that satellite 1's sites can only go to 2, while 2
// is busy making room. It then fails for a reason that has nothing to do with either.
test "a site that there's no room for doesn't shut out those on another satellite" {
  seated = [seeing([0]), seeing([0, 2])].list()
    + List.filled(21, seeing([1, 2]))
    + List.filled(21, seeing([2, 3]))
    + List.filled(21, seeing([3, 4]))
  latecomers = [seeing([0], 2)].list() + List.filled(10, seeing([1], 2))
  given = satellites_given([2, 20, 22, 21, 100], seated + latecomers)
  expect given[seated.size] is none and given.count(satellite => satellite is none) == 1
}

test "room that turns up late goes to the site that's listed first" {
  sites: List<Branch> = [
    seeing([0, 1, 3], 4),
    seeing([2, 3], 3),
    seeing([0, 1, 3], 5),
    seeing([1, 3], 5),
    seeing([1, 2], 5),
    seeing([0, 1, 2], 5),
    seeing([0, 1], 3),
  ]

  expect satellites_given([5, 8, 5, 7], sites) == [3, 3, 0, 1, 2, none, 1]
}

test "or to the one that needs less bandwidth" {
  sites: List<Branch> = [
    seeing([0, 1], 7),
    seeing([0, 1, 2], 7),
    seeing([1, 3], 4),
    seeing([1, 3], 5),
    seeing([2, 3], 5),
    seeing([1, 2], 6),
  ]

  expect satellites_given([13, 8, 3, 9], sites) == [0, none, 3, 3, none, 1]
}

type SmallCount = Int where 0 <= it <= 6
type SmallBandwidth = Int where 1 <= it <= 4

// What a test draws to make a new branch.
data Sketch { sees: [Bool; 4], bandwidth: SmallBandwidth, margin: SmallCount }

fn Sketch.branch(self) -> Branch {
  seeing([0, 1, 2, 3].filter(satellite => @sees[satellite]), @bandwidth).with_margin(@margin)
}

// Returns the first and smallest dish that works, by the plain link budget.
fn plain_dish(scenario: Scenario, site: Size, satellite: Size) -> Size? {
  (place, craft) = (scenario.sites[site], scenario.satellites[satellite])
  seen = plain.look(place, craft.longitude)
  scenario.dishes.find_where(
    dish => plain.spare_db(place, craft, dish, seen) >= F64(place.margin_db)
  )
}

test "every plan keeps the rules" (sketches: List<Sketch>, capacities: [SmallCount; 4]) {
  layout = Layout {
    capacities: capacities.map(n => n * 2),
    branches: sketches.map(sketch => sketch.branch()),
  }

  (scenario, survey) = (layout.scenario(), layout.survey())
  confirmed = make_plan(survey)
  var room = capacities.map(n => n * 2)
  for site, sketch in sketches {
    own = confirmed.plan.satellite_of(site) else continue
    expect sketch.sees[own]
    expect confirmed.cards[site] is some(card) and card.dish == plain_dish(scenario, site, own)
    room[own] -= sketch.bandwidth
  }

  expect room.all(units => units >= 0)
  for site, sketch in sketches {
    for satellite in 0..4 {
      if not sketch.sees[satellite] or room[satellite] < sketch.bandwidth { continue }
      dish = plain_dish(scenario, site, satellite) else continue
      expect confirmed.cards[site] is some(card) and card.dish <= dish
    }
  }
}

test "a site that wrong estimates put on a satellite that it can't use is moved or left out" {
  weak = seeing([0]).with_margin(100)
  survey = Layout { capacities: [3, 1], branches: [seeing([1]), seeing([]), weak] }.survey()

  // Until they're set, the grades say that the smallest dish works everywhere.
  var plan = Plan(survey)
  for site in 0..3 { plan.assign(site, 0) }

  confirmed = finish(plan, [0, 1, 2])
  expect satellites_in(confirmed) == [1, none, none]
  expect confirmed.plan.room[..2] == [3, 0]
}

test "a site that wrong estimates left out is connected" {
  survey = Layout { capacities: [1, 1], branches: [seeing([1]), seeing([])] }.survey()
  var plan = Plan(survey)
  for site in 0..2 {
    for satellite in 0..2 {
      plan.grades.set(site, satellite, grades.hidden_grade(survey))
    }
  }

  expect satellites_in(finish(plan, [0, 1])) == [1, none]
}

type Slot = Int where 0 <= it < 4
data Guess { sketch: Sketch, grades: [u8; 4], satellite: Slot? }

test "whatever the estimates say, finishing ends, and leaves out no site that there's room for" (
  guesses: List<Guess>,
  capacities: [SmallCount; 4],
) {
  branches = guesses.map(guess => guess.sketch.branch())
  layout = Layout { capacities: capacities.map(n => n * 2), branches }
  (scenario, survey) = (layout.scenario(), layout.survey())
  var plan = Plan(survey)
  for site, guess in guesses {
    for satellite, grade in guess.grades {
      plan.grades.set(site, satellite, grade % (grades.hidden_grade(survey) + 1))
    }

    if guess.satellite is some(satellite) and plan.room[satellite] >= guess.sketch.bandwidth {
      plan.assign(site, satellite)
    }
  }

  confirmed = finish(plan, plan.groups.serving_order(survey))
  for site, given in satellites_in(confirmed) {
    sketch = guesses[site].sketch
    if given is some(own) {
      expect sketch.sees[own]
      expect confirmed.cards[site] is some(card) and card.dish == plain_dish(scenario, site, own)
      continue
    }

    for satellite in 0..4 {
      if sketch.sees[satellite] and plain_dish(scenario, site, satellite) is not none {
        expect confirmed.plan.room[satellite] < sketch.bandwidth
      }
    }
  }
}

// By Hall's theorem, the most that can be connected is the tightest of these limits: for some set
// of satellites, their capacity plus the sites that can use one outside it.
test "with equal bandwidths, as many sites are connected as any plan could" (
  views: List<[Bool; 4]>,
  capacities: [SmallCount; 4],
  bandwidth: SmallBandwidth,
) {
  sites = views.map(sees => Sketch { sees, bandwidth, margin: 0 }.branch())
  connected = satellites_given(capacities.map(n => n), sites).count(given => given is not none)
  limits = List.filled_by(16, set => {
    inside = [0, 1, 2, 3].filter(satellite => ((set >> satellite) & 1) == 1)
    outside = [0, 1, 2, 3].filter(satellite => not inside.has(satellite))
    inside.sum(satellite => capacities[satellite] / bandwidth)
      + views.count(sees => outside.any(satellite => sees[satellite]))
  })

  expect connected == limits.min()
}

// Some sites that are all alike.
data Crowd { sees: List<Int>, bandwidth: Bandwidth, count: Size }

// Returns the most units that crowds could be given if a site's bandwidth could be split, by the
// same theorem.
fn most_units(capacities: [Capacity], crowds: [Crowd]) -> Int {
  limits = List.filled_by(1 << capacities.size, set => {
    inside = List.filled_by(capacities.size, i => i).filter(each => ((set >> each) & 1) == 1)
    inside.sum(satellite => capacities[satellite])
      + crowds
        .filter(crowd => not crowd.sees.all(satellite => inside.has(satellite)))
        .sum(crowd => crowd.count * crowd.bandwidth)
  })

  limits.min() else panic("the empty set gives a limit")
}

// Four satellites are full of sites that need one unit. Each has a narrow or a wide way on toward
// the fifth, which is empty, and one site that may go back. Then larger sites come to all four.
fn crowded_network(edit rng: Rng) -> (List<Capacity>, List<Crowd>) {
  var capacities = List<Capacity>(), crowds = List<Crowd>()
  for home in 0..4 {
    (next, back) = (min(home + 1 + rng.below(2), 4), rng.below(home + 1))
    mobile = if rng.chance(0.4) { 1 } else { 16 * (home + 1) }
    capacities.push(mobile + 2)
    crowds.extend([
      Crowd { sees: [home], bandwidth: 1, count: 1 },
      Crowd { sees: [home, next], bandwidth: 1, count: mobile },
      Crowd { sees: [home, back], bandwidth: 1, count: 1 },
      Crowd { sees: [home], bandwidth: 2, count: 8 },
    ])
  }

  capacities.push(1000)
  (capacities, crowds)
}

// Each satellite may waste a little less room than one site needs, and no more.
test "with mixed bandwidths, a plan falls short of the best by less than a site per satellite" (
  seed: Int,
) {
  set_time_limit(120s)
  var rng = random.new(seed)
  for _ in 0..10 {
    (capacities, crowds) = crowded_network(edit rng)
    sites = crowds.flat_map(crowd => List.filled(crowd.count, seeing(crowd.sees, crowd.bandwidth)))
    connected = satellites_given(capacities, sites).count(given => given is not none)

    // No plan does better than to serve all the small sites that it can, and then the large ones.
    small = most_units(capacities, crowds.filter(crowd => crowd.bandwidth == 1))
    most = small + (most_units(capacities, crowds) - small) / 2
    expect most - capacities.size < connected <= most
  }
}

test "a working branch stays where it is, though another satellite would allow a smaller dish" {
  expect satellites_given([9, 9], [seeing([0, 1]).working_on(1), seeing([0, 1]).broken_on(1)])
    == [1, 0]
}

test "a branch that needs a visit anyway makes way before a working one" {
  expect satellites_given(
    [2, 1],
    [seeing([0, 1]).working_on(0), seeing([0, 1]).broken_on(0), seeing([0])],
  ) == [0, 1, 0]
}

// No single move makes room for the installed branch, but the two that are made for new ones do.
test "new branches give up their seats to an installed one" {
  expect satellites_given(
    [2, 2],
    [
      seeing([0]),
      seeing([0]),
      seeing([0], 2).broken_on(0),
      seeing([0, 1]).working_on(0),
      seeing([0, 1]).working_on(0),
    ],
  ) == [none, none, 0, 1, 1]
}

// The first working branch makes way for the first new one. The second then leaves room for both.
test "a working branch goes back when a later move has made its own needless" {
  expect satellites_given(
    [1, 3, 4],
    [seeing([0, 2]).working_on(0), seeing([1, 2], 3).working_on(1), seeing([0, 1]), seeing([1], 2)],
  ) == [0, 2, 1, 1]
}

test "another branch makes way in place of a marked one, or else nobody does" {
  (stays, newcomer) = (seeing([0, 1]).marked().working_on(0), seeing([0]))
  expect satellites_given([2, 1], [stays, seeing([0, 1]).working_on(0), newcomer]) == [0, 1, 0]
  expect satellites_given([1, 1], [stays, newcomer.broken_on(0)]) == [0, none]
}

test "when capacity is cut, group 1 is repointed for a marked branch, but never cut off" {
  branches: List<Branch> = [
    seeing([0, 1]).working_on(0),
    seeing([0, 1]).working_on(0),
    seeing([0, 2], 3).marked().working_on(0),
  ]

  expect satellites_given([4, 2, 9], branches) == [1, 0, 0]
  expect satellites_given([3, 2, 9], branches) == [1, 1, 0]
  expect satellites_given([3, 1, 9], branches) == [0, 0, none]
}

// The first would rather go to satellite 1, which is all that the next seven can use.
test "eight branches find the one way to step aside, among others that can't leave" {
  sites = [seeing([0, 1, 2]), seeing([0], 8).marked()].list()
    + List.filled(7, seeing([0, 1]))
    + List.filled(20, seeing([0, 3]))
  given = satellites_given([28, 7, 1, 0], sites.map(site => site.working_on(0)))
  expect given[..9] == [2, 0, 1, 1, 1, 1, 1, 1, 1] and given[9..].all(own => own == 0)
}

test "a marked branch that's working comes before a smaller one of group 2" {
  expect satellites_given(
    [3, 1],
    [
      seeing([0, 1]).broken_on(0),
      seeing([0, 1]).working_on(0),
      seeing([0], 3).marked().working_on(0),
    ],
  ) == [none, 1, 0]
}

// The move that's made for the first new branch leaves room for the two to step aside.
test "room that turns up goes to keep a held branch before it goes to a new one" {
  expect satellites_given(
    [6, 8, 7],
    [
      seeing([0, 1], 3).working_on(0),
      seeing([0, 1], 3).working_on(0),
      seeing([0], 6).marked().working_on(0),
      seeing([1, 2], 7).working_on(1),
      seeing([1], 2),
      seeing([each(0, 1)], 3),
    ],
  ) == [1, 1, 0, 2, 1, none]
}

test "a working branch that wrong estimates moved to a hidden satellite gets its own back" {
  survey =
    Layout { capacities: [1, 1], branches: [seeing([0]).working_on(0), seeing([0])] }.survey()

  // Until they're set, the grades say that the smallest dish works everywhere.
  var plan = Plan(survey)
  plan.assign(0, 1)
  plan.assign(1, 0)
  expect satellites_in(finish(plan, [0, 1])) == [0, none]
}

type DishNumber = Int where 0 <= it < 12

test "whatever the estimates say, group 1 keeps a link, and no marked branch gets a visit" (
  guesses: List<(Guess, DishNumber)>,
  marks: u64,
  capacities: [SmallCount; 4],
) {
  var branches = guesses.map(((guess, dish)) => {
    branch = guess.sketch.branch()
    if guess.satellite is some(own) { branch.installed_on(own, dish) } else { branch }
  })

  if each(false, true) {
    for at, edit branch in branches {
      if ((marks >> (at % 64)) & 1) == 1 { branch = branch.marked() }
    }
  }

  survey = Layout { capacities: capacities.map(n => n * 2), branches }.survey()
  var plan = Plan(survey)
  plan.start_over()
  for site, (guess, _) in guesses {
    for satellite, grade in guess.grades {
      plan.grades.set(site, satellite, grade % (grades.hidden_grade(survey) + 1))
    }
  }

  confirmed = finish(plan, plan.groups.serving_order(survey))
  for site, given in satellites_in(confirmed) {
    if given is some(own) {
      expect guesses[site].0.sketch.sees[own]
      expect branches[site].site.can_visit == :yes or not Work(confirmed, site).needs_visit()
    } else {
      expect confirmed.plan.groups.of(site) != :kept
    }
  }
}

// A few branches that compete for a little capacity, with mixed bandwidths.
fn tight_network(edit rng: Rng) -> Layout {
  var branches = List<Branch>()
  for _ in 0..rng.between(4, 12) {
    own = rng.below(4)
    sees = [0, 1, 2, 3].filter(each => rng.chance(if each == own { 0.9 } else { 0.35 }))
    branch = seeing(sees, [1, 1, 2, 3, 5][rng.below(5)])
    dish = [rng.below(12), 11][rng.below(2)]
    branches.push(if rng.chance(0.6) { branch.installed_on(own, dish) } else { branch })
  }

  Layout { capacities: List.filled_by(4, _ => rng.below(10)), branches }
}

// The first satellite is full of small working branches, and has larger marked ones too. The next
// two have a little room, and may have a branch whose move to the last would leave more.
fn puzzle(edit rng: Rng) -> Layout {
  var branches = List<Branch>(), capacities: List<Capacity> = [rng.below(3), 0, 0, 0]
  for _ in 0..rng.between(2, 9) {
    sees = [0, 1, 2].filter(each => each == 0 or rng.chance(0.75))
    bandwidth = rng.between(1, 3)
    branches.push(seeing(sees, bandwidth).working_on(0))
    capacities[0] += bandwidth
  }

  for _ in 0..rng.between(1, 2) {
    branches.push(seeing([0], rng.between(4, 9)).marked().working_on(0))
  }

  for own in [1, 2] {
    bandwidth = rng.between(2, 7)
    capacities[own] = bandwidth
    if rng.chance(0.5) {
      branches.push(seeing([own, 3], bandwidth).working_on(own))
      capacities[3] += bandwidth
    }
  }

  for _ in 0..rng.below(7) {
    own = rng.below(3)
    sees = [0, 1, 2].filter(each => each == own or rng.chance(0.2))
    branch = seeing(sees, rng.between(1, 3))
    branches.push(if rng.chance(0.3) { branch.broken_on(3) } else { branch })
  }

  rng.shuffle(edit branches)
  Layout { capacities, branches }
}

// The first satellite has room for all the new branches, or for its working ones and some of those.
// The largest new one can go nowhere else.
fn rush(edit rng: Rng) -> Layout {
  var branches = List<Branch>()
  var capacities: List<Capacity> = [rng.below(3), rng.below(2), rng.below(5), 0]
  for _ in 0..rng.between(1, 2) {
    (other, bandwidth) = (rng.between(1, 2), rng.between(5, 8))
    branches.push(seeing([0, other], bandwidth).working_on(0))
    branches.push(seeing([0], bandwidth))
    capacities[0] += bandwidth
    capacities[other] += bandwidth
  }

  for _ in 0..rng.between(3, 9) {
    sees = [0, 1, 2].filter(each => each == 0 or rng.chance(0.7))
    bandwidth = rng.between(2, 5)
    branch = seeing(sees, bandwidth)
    branches.push(if rng.chance(0.3) { branch.broken_on(3) } else { branch })
    capacities[0] += bandwidth
  }

  rng.shuffle(edit branches)
  Layout { capacities, branches }
}

test "a plan around installed dishes is fair, and planning again from it calls for no visit" (
  seed: Int,
) {
  set_time_limit(120s)
  has_marks = each(false, true)
  var rng = random.new(seed)
  for _ in 0..30 {
    layout = tight_network(edit rng)
    expect_fair_and_lasting_plan(
      if has_marks { layout.with_marks(rng.below(1 << 30)) } else { layout }
    )
  }
}

test "so is one in which several branches have to step aside for a held one" (seed: Int) {
  set_time_limit(120s)
  var rng = random.new(seed)
  for _ in 0..30 { expect_fair_and_lasting_plan(puzzle(edit rng)) }
}

test "so is one in which several could step aside to leave a working one alone" (seed: Int) {
  set_time_limit(120s)
  var rng = random.new(seed)
  for _ in 0..30 { expect_fair_and_lasting_plan(rush(edit rng)) }
}

// All ten on satellite 0 have to go. The one from satellite 3 needs a visit anyway, so the quick
// rule takes it first and falls short. Once that visit is made, it would take it last and succeed.
fn ten_in_the_way() -> Layout {
  var branches: List<Branch> = List.filled(9, seeing([0, 1]).working_on(0))
  branches.extend([
    seeing([0], 10).marked().working_on(0),
    seeing([0, 1, 2, 3]).working_on(3),
    seeing([1, 4], 11).working_on(1),
    seeing([2, 4], 3).working_on(2),
    seeing([3]),
    seeing([1], 2),
    seeing([2], 2),
  ])
  Layout { capacities: [10, 11, 3, 1, 14], branches }
}

test "beyond the limit, the next plan finds no way for a held branch that this one missed" {
  expect_fair_and_lasting_plan(ten_in_the_way())
}

// The branch of 5 on satellite 2 is moved to 1, and could trade with the one of 3 that's moved from
// there to 0. But the next plan would put the marked one there in group 1, and cut it off.
fn tempting_trade() -> Layout {
  Layout {
    capacities: [6, 8, 5, 4, 4],
    branches: [
      seeing([0], 5).marked().working_on(0),
      seeing([0, 3], 3).working_on(0),
      seeing([0, 1], 3).working_on(1),
      seeing([0, 1, 2], 5).working_on(2),
      seeing([2], 5).marked().working_on(2),
      seeing([3, 4], 4).working_on(3),
      seeing([1], 3).broken_on(1),
      seeing([0]),
      seeing([3]),
    ],
  }
}

test "no trade puts a branch of group 1 where a held one would come before it next time" {
  expect_fair_and_lasting_plan(tempting_trade())
}

test "nor does the next plan differ on networks that are near those two" (seed: Int) {
  set_time_limit(120s)
  var rng = random.new(seed)
  for round in 0..10 {
    var layout = if round % 2 == 0 { ten_in_the_way() } else { tempting_trade() }
    for _ in 0..rng.below(4) {
      layout.capacities[rng.below(5)] += rng.below(3)
      sees = [0, 1, 2, 3, 4].filter(_ => rng.chance(0.4))
      own = if rng.chance(0.5) { rng.below(5) } else { none }
      if not rng.chance(0.5) { continue }

      branch = seeing(sees, rng.between(1, 5))
      layout.branches.push(
        if own is some(satellite) { branch.working_on(satellite) } else { branch }
      )
    }

    rng.shuffle(edit layout.branches)
    expect_fair_and_lasting_plan(layout)
  }
}

// Each that moves for a smaller dish leaves room for the next.
test "no move for a smaller dish takes the room that a held branch could have" {
  seated: List<(Branch, Size?)> = [
    (seeing([0, 2]).working_on(2), 0),
    (seeing([2]).marked().working_on(2), none),
    (seeing([1, 2, 4]).working_on(4), 2),
    (seeing([2, 3, 4]).working_on(4), 3),
    (seeing([0, 1]), 1),
    (seeing([4]), 4),
    (seeing([4]), 4),
    (seeing([3]), none),
  ]

  layout = Layout { capacities: [2, 1, 1, 1, 2], branches: seated.map(((branch, _)) => branch) }
  survey = layout.survey()
  var plan = Plan(survey)
  for site, (_, seat) in seated {
    correct(edit plan, site)
    plan.assign(site, seat else continue)
  }

  expect_lasting(layout, finish(plan, plan.groups.serving_order(survey)))
}
