// Finds a way for several sites to leave a satellite, each straight to another that has room. Moves
// are tried on the plan itself, and it's always left as it was.
import ./exits { Exit, Exits, Trouble, all_from }
import ./packing { Mover }
import ./plan { Plan }

// How much has to be freed on a satellite, and who may be asked to leave it.
pub data Need { satellite: Size, units: Int, most_trouble: Trouble }

fn put_back(edit exits: Exits, edit plan: Plan, sites: [Size], satellite: Size) {
  for site in sites {
    plan.assign(site, satellite)
    exits.note(plan, site)
  }
}

// Takes the best move that frees all that's still needed, or else the best of any, until that's
// enough. It misses a way if one of those takes the room that a later one needs.
fn quick_moves(edit exits: Exits, edit plan: Plan, need: Need) -> List<Exit>? {
  var moves = List<Exit>(), units = need.units
  while units > 0 {
    exit = exits.best(plan, need.satellite, units, need.most_trouble)
      else exits.best(plan, need.satellite, 1, need.most_trouble)
      else break
    plan.assign(exit.site(), exit.to)
    moves.push(exit)
    units -= plan.bandwidth_of(exit.site())
  }

  put_back(edit exits, edit plan, moves.map(exit => exit.site()), need.satellite)
  if units > 0 { none } else { moves }
}

// Returns the sites that could each leave, as they're listed, unless there are too many to pack.
fn few_movers(edit exits: Exits, edit plan: Plan, need: Need) -> List<Mover>? {
  var sites = List<Size>()
  while sites.size <= packing.most_movers {
    exit = exits.best(plan, need.satellite, 1, need.most_trouble) else break
    plan.unassign(exit.site())
    sites.push(exit.site())
  }

  put_back(edit exits, edit plan, sites, need.satellite)
  if sites.size > packing.most_movers { return none }
  sites.sorted()
    .map(site => Mover { bandwidth: plan.bandwidth_of(site), exits: all_from(plan, site) })
}

// Where few enough sites could leave, this finds a way if there is one.
pub fn moves_for(edit exits: Exits, edit plan: Plan, need: Need) -> List<Exit>? {
  if quick_moves(edit exits, edit plan, need) is some(moves) { return moves }

  movers = try few_movers(edit exits, edit plan, need)
  packing.best_moves(movers, plan.room, need.units)
}
