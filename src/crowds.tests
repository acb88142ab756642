// Networks of many sites that are alike, and the most that any plan could give them.
import random { Rng }
import ./scenario { Bandwidth, Capacity }

// Some sites that are all alike.
pub data Crowd { sees: List<Int>, bandwidth: Bandwidth, count: Size }

// Returns the most units that crowds could be given if a site's bandwidth could be split. By
// Hall's theorem, that's the tightest of these limits: for some set of satellites, their capacity
// plus the units of the sites that can use one outside it.
pub fn most_units(capacities: [Capacity], crowds: [Crowd]) -> Int {
  limits = List.filled_by(1 << capacities.size, set => {
    inside = List.filled_by(capacities.size, i => i).filter(each => ((set >> each) & 1) == 1)
    inside.sum(satellite => capacities[satellite])
      + crowds
        .filter(crowd => not crowd.sees.all(satellite => inside.has(satellite)))
        .sum(crowd => crowd.count * crowd.bandwidth)
  })

  limits.min() else panic("the empty set gives a limit")
}

// Four satellites are full of sites that need one unit. Each has a narrow or a wide way on toward
// the fifth, which is empty, and one site that may go back. Then larger sites come to all four.
pub fn crowded_network(edit rng: Rng) -> (List<Capacity>, List<Crowd>) {
  var capacities = List<Capacity>(), crowds = List<Crowd>()
  for home in 0..4 {
    (next, back) = (min(home + 1 + rng.below(2), 4), rng.below(home + 1))
    mobile = if rng.chance(0.4) { 1 } else { 16 * (home + 1) }
    capacities.push(mobile + 2)
    crowds.extend([
      Crowd { sees: [home], bandwidth: 1, count: 1 },
      Crowd { sees: [home, next], bandwidth: 1, count: mobile },
      Crowd { sees: [home, back], bandwidth: 1, count: 1 },
      Crowd { sees: [home], bandwidth: 2, count: 8 },
    ])
  }

  capacities.push(1000)
  (capacities, crowds)
}
