// The changes that cross from one group to another, once each has been planned in the capacity
// that was left. There may be very many, so none of them looks at every site as waitlist.stet does.
import ./aside
import ./exits { Exits }
import ./groups { Group }
import ./handout
import ./needs { Need }
import ./next_plan { NextPlan }
import ./plan { Plan }
import ./queues { Queues, Request, Turn }
import ./ranking { Exit, ThisPlan, Trouble }
import ./strays { Detour, Outcome, Strays }

const later_groups = [Group.installed, Group.new]

type Rearranger {
  queues: Queues,
  exits: Exits<ThisPlan>,
  next_exits: Exits<NextPlan>? = none,  // As the next plan would rank them. They're seldom needed.

  // By satellite, once its first held site has been tried: the most room that each has had since.
  room_seen: Map<Size, List<Int>> = Map(),
}

fn Rearranger.note(edit self, plan: Plan, site: Size) {
  @queues.note(plan, site)
  @exits.note(plan, site)
  if edit @next_exits is some(next) { next.note(plan, site) }
}

fn Rearranger.assign(edit self, edit plan: Plan, site: Size, satellite: Size) {
  plan.assign(site, satellite)
  @note(plan, site)
}

fn Rearranger.unassign(edit self, edit plan: Plan, site: Size) {
  plan.unassign(site)
  @note(plan, site)
}

// How much more room a site needs on a satellite that it isn't on.
fn shortfall(plan: Plan, site: Size, satellite: Size) -> Int {
  plan.bandwidth_of(site) - plan.room[satellite]
}

// Seats the first site that there's room for, and returns whether there was one.
fn Rearranger.give_room(edit self, edit plan: Plan, requests: [Request]) -> Bool {
  request =
    requests.first_where(each => shortfall(plan, each.site, each.satellite) <= 0) else return false
  @assign(edit plan, request.site, handout.better_satellite(plan, request.site))
  true
}

// A run of changes calls this after each, so that the next can't take the room that it has left.
fn Rearranger.give_room_to_held(edit self, edit plan: Plan) {
  while @give_room(edit plan, @queues.requests(plan, [:held])) {}
}

// A move that would make room for a site on a satellite. The best is the least trouble, and then
// has the lowest rank, which prefers the site's own satellite and then its smallest dish.
data Opening { trouble: Trouble, rank: Int, exit: Exit, site: Size, satellite: Size }

Opening is Ordered

// Returns the most trouble that an opening of some rank could be and still beat this one. A higher
// rank loses a tie, so it has to be less trouble, and the search can skip the moves that aren't.
fn Opening.most_trouble_to_beat(self, rank: Int) -> Trouble {
  if rank > @rank { @trouble - 1 } else { @trouble }
}

// Connects the first site that one move would make room for, and returns whether there was one.
fn Rearranger.make_way(edit self, edit plan: Plan, requests: [Request]) -> Bool {
  var best: Opening? = none
  for request in requests {
    Request { site, satellite, .. } = request
    if best is some(found) and found.site != site { break }
    if plan.groups.of(site) == :kept { continue }

    is_home = plan.groups.home_of(site) == u32(satellite)
    rank = if is_home { -1 } else { plan.grades.get(site, satellite) }
    most_trouble = best.map(found => found.most_trouble_to_beat(rank)) else ranking.any_trouble
    need = Need { satellite, units: shortfall(plan, site, satellite), most_trouble }
    exit = @exits.best(plan, need) else continue
    opening = Opening { trouble: exit.trouble(), rank, exit, site, satellite }
    best = min(opening, best else opening)
  }

  chosen = best else return false
  @assign(edit plan, chosen.exit.site(), chosen.exit.to)
  @assign(edit plan, chosen.site, chosen.satellite)
  true
}

// A site could have a seat on a satellite if some of a group there gave up theirs. The first of
// them to go has `last_turn`.
data Displacement { site: Size, satellite: Size, group: Group, last_turn: Turn }

// Seats the first site that's left out while later ones are in its way, and returns whether there
// was one. Those are of the last group whose removal makes room for it, or else one of its own
// group. It takes the satellite with the latest of them. The last go first, and then get their own
// chance.
fn Rearranger.displace(edit self, edit plan: Plan, requests: [Request]) -> Bool {
  var best: Displacement? = none
  for request in requests {
    Request { turn, site, satellite } = request
    if best is some(found) and found.site != site { break }
    if plan.groups.of(site) == :kept { continue }

    needed = shortfall(plan, site, satellite)
    group = [Group.new, Group.installed].first_where(
      each => @queues.load(satellite, each) >= needed
    ) else plan.groups.of(site)
    (last_turn, _) = @queues.last_seated(satellite, group) else continue
    if last_turn > (best?.last_turn else turn) {
      best = Displacement { site, satellite, group, last_turn }
    }
  }

  chosen = best else return false
  while shortfall(plan, chosen.site, chosen.satellite) > 0 {
    (_, last) = @queues.last_seated(chosen.satellite, chosen.group) else panic("they make room")
    @unassign(edit plan, last)
  }

  @assign(edit plan, chosen.site, chosen.satellite)
  true
}

// Seats one site of these groups by a single change, and returns whether it could.
fn Rearranger.serve(edit self, edit plan: Plan, groups: [Group]) -> Bool {
  requests = @queues.requests(plan, groups)
  @give_room(edit plan, requests)
    or @make_way(edit plan, requests)
    or @displace(edit plan, requests)
}

fn need_at_home(plan: Plan, site: Size) -> Need {
  home = plan.groups.home_of(site) else panic("it's working")
  Need { satellite: home, units: shortfall(plan, site, home) }
}

// Puts a working site that has no seat on its own satellite, if enough of those there can step
// aside to satellites with room. Otherwise nothing changes.
fn Rearranger.clear_way_home(edit self, edit plan: Plan, site: Size, need: Need) -> Bool {
  moved = aside.make_room(edit @exits, edit plan, need) else return false
  @assign_after(edit plan, moved, site, need.satellite)
  true
}

// The same, by the moves that the next plan would choose. next_plan.stet says why.
fn Rearranger.clear_way_as_next_plan(edit self, edit plan: Plan, site: Size, need: Need) -> Bool {
  if @next_exits is none { @next_exits = Exits(plan, NextPlan {}) }

  edit next = @next_exits else panic("they've just been made")
  moved = aside.make_room(edit next, edit plan, need) else return false
  @assign_after(edit plan, moved, site, need.satellite)
  true
}

// Seats a site in the room that others have just left.
fn Rearranger.assign_after(edit self, edit plan: Plan, moved: [Size], site: Size, satellite: Size) {
  for other in moved { @note(plan, other) }
  @assign(edit plan, site, satellite)
}

// Does that for a held site. If moves aren't enough, the later groups give up their seats there
// too, and then get their own chance.
fn Rearranger.keep_connected(edit self, edit plan: Plan, site: Size) -> Bool {
  need = need_at_home(plan, site)
  home = need.satellite
  unseatable = later_groups.sum(group => @queues.load(home, group))
  if not @exits.has_room_for(plan, home, need.units - unseatable) { return false }
  if @clear_way_home(edit plan, site, need) { return true }

  // Beyond the limit, the next plan could find a way that this one missed, and call for visits.
  is_beyond_limit = aside.few_movers(edit @exits, edit plan, need) is none
  if is_beyond_limit and @clear_way_as_next_plan(edit plan, site, need) { return true }

  var unseated = List<Size>()
  for group in later_groups {
    while @queues.last_seated(home, group) is some((_, last)) {
      @unassign(edit plan, last)
      unseated.push(last)
    }
  }

  if not unseated.is_empty() and @clear_way_home(edit plan, site, need_at_home(plan, site)) {
    return true
  }

  for other in unseated { @assign(edit plan, other, home) }
  false
}

// Whether room that could help has turned up since a satellite's first held site was last looked
// at.
fn Rearranger.has_new_room(edit self, plan: Plan, home: Size) -> Bool {
  edit most = @room_seen.get(home) else {
    @room_seen[home] = plan.room
    return true
  }

  var is_new = false
  for other, room in plan.room {
    if room <= most[other] { continue }
    most[other] = room
    is_new = is_new or other == home or @exits.has_move(plan, home, other)
  }

  is_new
}

// Seats the held sites that several changes make room for, and returns whether there were any. A
// try can take many moves, so one that has failed isn't made again until more room turns up.
fn Rearranger.seat_held(edit self, edit plan: Plan) -> Bool {
  var has_changed = false
  loop {
    requests = @queues.requests(plan, [:held])
    seated = requests.first_where(each => {
      @has_new_room(plan, each.satellite) and @keep_connected(edit plan, each.site)
    }) else return has_changed

    @room_seen.swap_remove(seated.satellite)
    has_changed = true
  }
}

// Later changes can make a move needless. This takes back a site's, if those on its own satellite
// that need a visit anyway can step aside, even into its seat. Otherwise nothing changes, and any
// that has the same detour and bandwidth would fail too, so `hopeless` has those.
fn Rearranger.bring_home(
  edit self,
  edit plan: Plan,
  site: Size,
  edit hopeless: Set<(Detour, Int)>,
) -> Outcome {
  if plan.is_at_home(site) { return :was_home }

  detour = Detour {
    home: plan.groups.home_of(site) else panic("group 1 is working"),
    away: plan.satellite_of(site) else panic("group 1 has seats"),
  }

  if hopeless.has((detour, plan.bandwidth_of(site))) { return :stuck(detour) }

  waiting_held = @queues.request(plan, detour.away, :held)?.site
  need = Need { ..need_at_home(plan, site), most_trouble: ranking.no_extra_visit, waiting_held }
  plan.unassign(site)
  if @clear_way_home(edit plan, site, need) {
    @give_room_to_held(edit plan)
    hopeless = Set()
    return :came_home
  }

  plan.assign(site, detour.away)
  hopeless.add((detour, plan.bandwidth_of(site)))
  :stuck(detour)
}

// Tries those of group 1 that have just been repointed, and returns whether any came home.
fn Rearranger.bring_new_home(
  edit self,
  edit plan: Plan,
  edit strays: Strays,
  order: [u32],
) -> Bool {
  var hopeless = Set<(Detour, Int)>()
  strays.try_new(
    @queues.take_repointed(),
    turn => @bring_home(edit plan, order[turn], edit hopeless),
  )
}

// The same for the rest. If none came home, they've all been tried.
fn Rearranger.bring_stuck_home(
  edit self,
  edit plan: Plan,
  edit strays: Strays,
  order: [u32],
) -> Bool {
  var hopeless = Set<(Detour, Int)>()
  strays.try_stuck(turn => @bring_home(edit plan, order[turn], edit hopeless))
}

// Returns whether any site gained by spare capacity.
fn Rearranger.hand_out_room(edit self, edit plan: Plan, order: [u32]) -> Bool {
  claim if not result {
    every site in order { handout.is_settled_by_grades(plan, site) }
  }

  var start = 0
  while handout.next_to_gain(plan, order, start) is some(at) {
    @assign(edit plan, order[at], handout.better_satellite(plan, order[at]))
    @give_room_to_held(edit plan)
    start = at + 1
  }

  start > 0
}

// `order` has the groups that have been planned so far. Each step connects a site at the cost of
// none but later ones, or leaves the same ones better off, so this ends.
pub fn rearrange(edit plan: Plan, order: [u32]) {
  claim identical(plan.survey, old plan.survey) and identical(plan.groups, old plan.groups)
  claim every site in order { handout.is_settled_by_grades(plan, site) }

  var strays = Strays()
  var rearranger = Rearranger { queues: Queues(plan, order), exits: Exits(plan, ThisPlan {}) }
  loop {
    if rearranger.serve(edit plan, [:kept, :held]) { continue }
    if rearranger.seat_held(edit plan) { continue }
    if rearranger.serve(edit plan, later_groups) { continue }
    if rearranger.bring_new_home(edit plan, edit strays, order) { continue }
    if rearranger.give_room(edit plan, rearranger.queues.hopes(plan)) { continue }
    if rearranger.bring_stuck_home(edit plan, edit strays, order) { continue }

    // The held sites get a last try, since room that isn't new may be enough by now.
    rearranger.room_seen.clear()
    if rearranger.seat_held(edit plan) { continue }
    if not rearranger.hand_out_room(edit plan, order) { return }

    // That looked at every site, so any more who would gain are found from the queues.
    rearranger.queues.list_hopes(plan)
  }
}
