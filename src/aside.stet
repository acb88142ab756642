// Has several sites leave a satellite, each straight to another that has room.
import ./exits { Exits }
import ./needs { Need }
import ./packing { Mover }
import ./plan { Plan }
import ./ranking { Ranking }

fn put_back<R: Ranking>(edit exits: Exits<R>, edit plan: Plan, sites: [Size], satellite: Size) {
  for site in sites {
    plan.assign(site, satellite)
    exits.note(plan, site)
  }
}

// Takes the best move that frees all that's still needed, or else the best of any, until that's
// enough. It misses a way if one of those takes the room that a later one needs.
fn move_quickly<R: Ranking>(edit exits: Exits<R>, edit plan: Plan, need: Need) -> List<Size>? {
  var moved = List<Size>(), rest = need
  while rest.units > 0 {
    exit = exits.best(plan, rest) else exits.best(plan, need.in_part()) else break
    plan.assign(exit.site(), exit.to)
    moved.push(exit.site())
    rest.units -= plan.bandwidth_of(exit.site())
  }

  if rest.units <= 0 { return moved }
  put_back(edit exits, edit plan, moved, need.satellite)
  none
}

// Returns the sites that could each leave, as they're listed, unless there are too many to pack.
pub fn few_movers<R: Ranking>(edit exits: Exits<R>, edit plan: Plan, need: Need) -> List<Mover>? {
  var sites = List<Size>()
  while sites.size <= packing.most_movers {
    exit = exits.best(plan, need.in_part()) else break
    plan.unassign(exit.site())
    sites.push(exit.site())
  }

  put_back(edit exits, edit plan, sites, need.satellite)
  if sites.size > packing.most_movers { return none }
  sites.sorted()
    .map(site => Mover { bandwidth: plan.bandwidth_of(site), exits: exits.of(plan, site, need) })
}

// Returns the sites that it has moved, which have yet to be noted, or none if nothing has changed.
// Where few enough could leave, it finds a way if there is one.
pub fn make_room<R: Ranking>(edit exits: Exits<R>, edit plan: Plan, need: Need) -> List<Size>? {
  if move_quickly(edit exits, edit plan, need) is some(moved) { return moved }

  movers = try few_movers(edit exits, edit plan, need)
  moves = try packing.best_moves(movers, plan.room, need.units)
  for exit in moves { plan.assign(exit.site(), exit.to) }
  moves.map(exit => exit.site())
}
