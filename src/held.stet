// Keeps held sites connected, where that takes several changes.
import ./aside
import ./groups
import ./needs { Need }
import ./plan { Plan }
import ./seating { Seating }

// Puts a held site on its own satellite, if enough of those there can step aside. If that isn't
// enough, the later groups give up their seats there too, and then get their own chance.
fn keep_connected(edit seating: Seating, edit plan: Plan, site: Size) -> Bool {
  need = Need.at_home(plan, site)
  home = need.satellite
  unseatable = groups.later.sum(group => seating.queues.load(home, group))
  if not seating.exits.has_room_for(plan, home, need.units - unseatable) { return false }
  if seating.clear_way_home(edit plan, site, need) { return true }

  // Beyond the limit, the next plan could find a way that this one missed, and call for visits.
  is_beyond_limit = aside.few_movers(edit seating.exits, edit plan, need) is none
  if is_beyond_limit and seating.clear_way_as_next_plan(edit plan, site, need) { return true }

  var unseated = List<Size>()
  for group in groups.later {
    while seating.queues.last_seated(home, group) is some((_, last)) {
      seating.unassign(edit plan, last)
      unseated.push(last)
    }
  }

  if not unseated.is_empty() and seating.clear_way_home(edit plan, site, Need.at_home(plan, site)) {
    return true
  }

  for other in unseated { seating.assign(edit plan, other, home) }
  false
}

pub type HeldTries {
  // By satellite, once its first held site has been tried: the most room that each has had since.
  room_seen: Map<Size, List<Int>> = Map(),
}

pub fn HeldTries.new() -> HeldTries { HeldTries {} }

// Has every satellite tried again, whether or not more room has turned up.
pub fn HeldTries.forget(edit self) { @room_seen.clear() }

// Whether room that could help has turned up since a satellite's first held site was last looked
// at.
fn HeldTries.has_new_room(edit self, edit seating: Seating, plan: Plan, home: Size) -> Bool {
  edit most = @room_seen.get(home) else {
    @room_seen[home] = plan.room
    return true
  }

  var is_new = false
  for other, room in plan.room {
    if room <= most[other] { continue }
    most[other] = room
    is_new = is_new or other == home or seating.exits.has_move(plan, home, other)
  }

  is_new
}

// Seats the held sites that several changes make room for, and returns whether there were any. A
// try can take many moves, so one that has failed isn't made again until more room turns up.
pub fn HeldTries.seat_held(edit self, edit seating: Seating, edit plan: Plan) -> Bool {
  var has_changed = false
  loop {
    requests = seating.queues.requests(plan, [:held])
    seated = requests.first_where(each => {
      @has_new_room(edit seating, plan, each.satellite)
        and keep_connected(edit seating, edit plan, each.site)
    }) else return has_changed

    @room_seen.swap_remove(seated.satellite)
    has_changed = true
  }
}
