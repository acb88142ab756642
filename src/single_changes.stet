// Seats a site by one change: there's room for it, one other moves, or later ones give up their
// seats.
import ./groups { Group }
import ./needs { Need }
import ./plan { Plan }
import ./queues { Request, Turn }
import ./ranking { Exit, Trouble }
import ./seating { Seating }

// A move that would make room for a site on a satellite. The best is the least trouble, and then
// has the lowest rank, which prefers the site's own satellite and then its smallest dish.
data Opening { trouble: Trouble, rank: Int, exit: Exit, site: Size, satellite: Size }

Opening is Ordered

// Returns the most trouble that an opening of some rank could be and still beat this one. A higher
// rank loses a tie, so it has to be less trouble, and the search can skip the moves that aren't.
fn Opening.most_trouble_to_beat(self, rank: Int) -> Trouble {
  if rank > @rank { @trouble - 1 } else { @trouble }
}

// Connects the first site that one move would make room for, and returns whether there was one.
fn make_way(edit seating: Seating, edit plan: Plan, requests: [Request]) -> Bool {
  var best: Opening? = none
  for request in requests {
    Request { site, satellite, .. } = request
    if best is some(found) and found.site != site { break }
    if plan.groups.of(site) == :kept { continue }

    is_home = plan.groups.home_of(site) == u32(satellite)
    rank = if is_home { -1 } else { plan.grades.get(site, satellite) }
    most_trouble = best.map(found => found.most_trouble_to_beat(rank)) else ranking.any_trouble
    need = Need { satellite, units: plan.shortfall(site, satellite), most_trouble }
    exit = seating.exits.best(plan, need) else continue
    opening = Opening { trouble: exit.trouble(), rank, exit, site, satellite }
    best = min(opening, best else opening)
  }

  chosen = best else return false
  seating.assign(edit plan, chosen.exit.site(), chosen.exit.to)
  seating.assign(edit plan, chosen.site, chosen.satellite)
  true
}

// A site could have a seat on a satellite if some of a group there gave up theirs. The first of
// them to go has `last_turn`.
data Displacement { site: Size, satellite: Size, group: Group, last_turn: Turn }

// Seats the first site that's left out while later ones are in its way, and returns whether there
// was one. Those are of the last group whose removal makes room for it, or else one of its own
// group. It takes the satellite with the latest of them. The last go first, and then get their own
// chance.
fn displace(edit seating: Seating, edit plan: Plan, requests: [Request]) -> Bool {
  var best: Displacement? = none
  for request in requests {
    Request { turn, site, satellite } = request
    if best is some(found) and found.site != site { break }
    if plan.groups.of(site) == :kept { continue }

    needed = plan.shortfall(site, satellite)
    group = [Group.new, Group.installed].first_where(
      each => seating.queues.load(satellite, each) >= needed
    ) else plan.groups.of(site)
    (last_turn, _) = seating.queues.last_seated(satellite, group) else continue
    if last_turn > (best?.last_turn else turn) {
      best = Displacement { site, satellite, group, last_turn }
    }
  }

  chosen = best else return false
  while plan.shortfall(chosen.site, chosen.satellite) > 0 {
    (_, last) =
      seating.queues.last_seated(chosen.satellite, chosen.group) else panic("they make room")
    seating.unassign(edit plan, last)
  }

  seating.assign(edit plan, chosen.site, chosen.satellite)
  true
}

// Seats one site of these groups by a single change, and returns whether it could.
pub fn serve(edit seating: Seating, edit plan: Plan, groups: [Group]) -> Bool {
  requests = seating.queues.requests(plan, groups)
  seating.give_room(edit plan, requests)
    or make_way(edit seating, edit plan, requests)
    or displace(edit seating, edit plan, requests)
}
