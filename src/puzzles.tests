// Small networks that are hard to plan, which are drawn at random or built by hand.
import random { Rng }
import ./layouts { Branch, Layout, seeing }
import ./scenario { Capacity }

pub type SmallCount = Int where 0 <= it <= 6
pub type SmallBandwidth = Int where 1 <= it <= 4

// What a test draws to make a new branch.
pub data Sketch { sees: [Bool; 4], bandwidth: SmallBandwidth, margin: SmallCount }

pub fn Sketch.branch(self) -> Branch {
  seeing([0, 1, 2, 3].filter(satellite => @sees[satellite]), @bandwidth).with_margin(@margin)
}

pub type Slot = Int where 0 <= it < 4

// A branch, with estimates and a seat that may be wrong.
pub data Guess { sketch: Sketch, grades: [u8; 4], satellite: Slot? }

pub type DishNumber = Int where 0 <= it < 12

// A few branches that compete for a little capacity, with mixed bandwidths.
pub fn tight_network(edit rng: Rng) -> Layout {
  var branches = List<Branch>()
  for _ in 0..rng.between(4, 12) {
    own = rng.below(4)
    sees = [0, 1, 2, 3].filter(each => rng.chance(if each == own { 0.9 } else { 0.35 }))
    branch = seeing(sees, [1, 1, 2, 3, 5][rng.below(5)])
    dish = [rng.below(12), 11][rng.below(2)]
    branches.push(if rng.chance(0.6) { branch.installed_on(own, dish) } else { branch })
  }

  Layout { capacities: List.filled_by(4, _ => rng.below(10)), branches }
}

// The first satellite is full of small working branches, and has larger marked ones too. The next
// two have a little room, and may have a branch whose move to the last would leave more.
pub fn puzzle(edit rng: Rng) -> Layout {
  var branches = List<Branch>(), capacities: List<Capacity> = [rng.below(3), 0, 0, 0]
  for _ in 0..rng.between(2, 9) {
    sees = [0, 1, 2].filter(each => each == 0 or rng.chance(0.75))
    bandwidth = rng.between(1, 3)
    branches.push(seeing(sees, bandwidth).working_on(0))
    capacities[0] += bandwidth
  }

  for _ in 0..rng.between(1, 2) {
    branches.push(seeing([0], rng.between(4, 9)).marked().working_on(0))
  }

  for own in [1, 2] {
    bandwidth = rng.between(2, 7)
    capacities[own] = bandwidth
    if rng.chance(0.5) {
      branches.push(seeing([own, 3], bandwidth).working_on(own))
      capacities[3] += bandwidth
    }
  }

  for _ in 0..rng.below(7) {
    own = rng.below(3)
    sees = [0, 1, 2].filter(each => each == own or rng.chance(0.2))
    branch = seeing(sees, rng.between(1, 3))
    branches.push(if rng.chance(0.3) { branch.broken_on(3) } else { branch })
  }

  rng.shuffle(edit branches)
  Layout { capacities, branches }
}

// The first satellite has room for all the new branches, or for its working ones and some of those.
// The largest new one can go nowhere else.
pub fn rush(edit rng: Rng) -> Layout {
  var branches = List<Branch>()
  var capacities: List<Capacity> = [rng.below(3), rng.below(2), rng.below(5), 0]
  for _ in 0..rng.between(1, 2) {
    (other, bandwidth) = (rng.between(1, 2), rng.between(5, 8))
    branches.push(seeing([0, other], bandwidth).working_on(0))
    branches.push(seeing([0], bandwidth))
    capacities[0] += bandwidth
    capacities[other] += bandwidth
  }

  for _ in 0..rng.between(3, 9) {
    sees = [0, 1, 2].filter(each => each == 0 or rng.chance(0.7))
    bandwidth = rng.between(2, 5)
    branch = seeing(sees, bandwidth)
    branches.push(if rng.chance(0.3) { branch.broken_on(3) } else { branch })
    capacities[0] += bandwidth
  }

  rng.shuffle(edit branches)
  Layout { capacities, branches }
}

// All ten on satellite 0 have to go. The one from satellite 3 needs a visit anyway, so the quick
// rule takes it first and falls short. Once that visit is made, it would take it last and succeed.
pub fn ten_in_the_way() -> Layout {
  var branches: List<Branch> = List.filled(9, seeing([0, 1]).working_on(0))
  branches.extend([
    seeing([0], 10).marked().working_on(0),
    seeing([0, 1, 2, 3]).working_on(3),
    seeing([1, 4], 11).working_on(1),
    seeing([2, 4], 3).working_on(2),
    seeing([3]),
    seeing([1], 2),
    seeing([2], 2),
  ])
  Layout { capacities: [10, 11, 3, 1, 14], branches }
}

// The branch of 5 on satellite 2 is moved to 1, and could trade with the one of 3 that's moved from
// there to 0. But the next plan would put the marked one there in group 1, and cut it off.
pub fn tempting_trade() -> Layout {
  Layout {
    capacities: [6, 8, 5, 4, 4],
    branches: [
      seeing([0], 5).marked().working_on(0),
      seeing([0, 3], 3).working_on(0),
      seeing([0, 1], 3).working_on(1),
      seeing([0, 1, 2], 5).working_on(2),
      seeing([2], 5).marked().working_on(2),
      seeing([3, 4], 4).working_on(3),
      seeing([1], 3).broken_on(1),
      seeing([0]),
      seeing([3]),
    ],
  }
}

// Adds a little capacity and a few branches, and lists them all in another order.
pub fn varied(edit rng: Rng, take layout: Layout) -> Layout {
  for _ in 0..rng.below(4) {
    layout.capacities[rng.below(5)] += rng.below(3)
    sees = [0, 1, 2, 3, 4].filter(_ => rng.chance(0.4))
    own = if rng.chance(0.5) { rng.below(5) } else { none }
    if not rng.chance(0.5) { continue }

    branch = seeing(sees, rng.between(1, 5))
    layout.branches.push(if own is some(satellite) { branch.working_on(satellite) } else { branch })
  }

  rng.shuffle(edit layout.branches)
  layout
}
