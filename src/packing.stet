// Shares out the room on other satellites among a few sites, so that those who go free enough. That
// is a bin-packing problem, and the work triples with each site.
import ./ranking { Exit }

pub const most_movers = 8

// A site, and each move that it could make alone.
pub data Mover { bandwidth: Int, exits: List<Exit> }

// Each weighs more than all that's lighter can differ by, over the most movers. So a sum of costs
// counts the extra visits first, then the dishes, then the moves, and then the growth.
const move_weight = 2 * most_movers * ranking.most_growth
const dish_weight = (most_movers + 1) * move_weight
const visit_weight = (most_movers + 1) * dish_weight

fn cost_of(exit: Exit) -> Int {
  Int(exit.is_extra_visit()) * visit_weight
    + Int(exit.needs_dish()) * dish_weight
    + move_weight
    + exit.growth()
}

const stays = Int.max_value()

// Where each mover goes. Of two packings that cost the same, the better moves the earlier ones.
data Packing { cost: Int = 0, destinations: [Int; most_movers] = [stays; most_movers] }

Packing is Ordered

// A bit for each of some movers.
type Party = Size

fn is_in(party: Party, mover: Size) -> Bool { ((party >> mover) & 1) == 1 }

// Returns the packing that sends a party to one satellite, if they can all use it.
fn packing_onto(movers: [Mover], party: Party, to: Size) -> Packing? {
  var packing = Packing {}
  for at, mover in movers {
    if not is_in(party, at) { continue }
    packing.cost += cost_of(try mover.exits.first_where(exit => exit.to == to))
    packing.destinations[at] = to
  }

  packing
}

// The two have no mover in common.
fn Packing.joined(self, other: Packing) -> Packing {
  var packing = Packing { ..self, cost: @cost + other.cost }
  for at, to in other.destinations { packing.destinations[at] = min(to, @destinations[at]) }
  packing
}

// Returns the moves that free at least `needed` at the least cost, if any do.
pub fn best_moves(movers: [Mover], room: [Int], needed: Int) -> List<Exit>? {
  require movers.size <= most_movers

  if movers.sum(mover => mover.bandwidth) < needed { return none }

  var loads: List<Int> = [0]  // By party.
  for mover in movers { loads.append(loads.map(load => load + mover.bandwidth)) }

  // By party, its best packing onto the satellites so far.
  var packings: List<Packing?> = List.filled(loads.size, none)
  packings[0] = Packing {}
  for to in Set.of(movers.flat_map(mover => mover.exits.map(exit => exit.to))) {
    before = copy packings
    for going in 1..loads.size {
      if loads[going] > room[to] { continue }
      step = packing_onto(movers, going, to) else continue
      for gone, earlier in before {
        if (gone & going) != 0 { continue }
        packing = (earlier else continue).joined(step)
        packings[gone | going] = min(packing, packings[gone | going] else packing)
      }
    }
  }

  var best: Packing? = none
  for party, found in packings {
    if loads[party] >= needed and found is some(packing) { best = min(packing, best else packing) }
  }

  chosen = try best
  var moves = List<Exit>()
  for at, mover in movers {
    moves.extend(mover.exits.filter(exit => exit.to == chosen.destinations[at]))
  }

  moves
}
