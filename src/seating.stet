// Changes a plan's seats while it's rearranged, and keeps the queues and exits in step with it.
import ./aside
import ./exits { Exits }
import ./handout
import ./needs { Need }
import ./next_plan { NextPlan }
import ./plan { Plan }
import ./queues { Queues, Request }
import ./ranking { ThisPlan }

pub type Seating {
  pub queues: Queues,
  pub exits: Exits<ThisPlan>,
  next_exits: Exits<NextPlan>? = none,  // They're seldom needed.
}

// Only the sites in `order` take part.
pub fn Seating.new(plan: Plan, order: [u32]) -> Seating {
  Seating { queues: Queues(plan, order), exits: Exits(plan, ThisPlan {}) }
}

fn Seating.note(edit self, plan: Plan, site: Size) {
  @queues.note(plan, site)
  @exits.note(plan, site)
  if edit @next_exits is some(next) { next.note(plan, site) }
}

pub fn Seating.assign(edit self, edit plan: Plan, site: Size, satellite: Size) {
  plan.assign(site, satellite)
  @note(plan, site)
}

pub fn Seating.unassign(edit self, edit plan: Plan, site: Size) {
  plan.unassign(site)
  @note(plan, site)
}

// Seats the first site that there's room for, and returns whether there was one.
pub fn Seating.give_room(edit self, edit plan: Plan, requests: [Request]) -> Bool {
  request =
    requests.first_where(each => plan.shortfall(each.site, each.satellite) <= 0) else return false
  @assign(edit plan, request.site, handout.better_satellite(plan, request.site))
  true
}

// A run of changes calls this after each, so that the next can't take the room that it has left.
pub fn Seating.give_room_to_held(edit self, edit plan: Plan) {
  while @give_room(edit plan, @queues.requests(plan, [:held])) {}
}

// Puts a working site that has no seat on its own satellite, if enough of those there can step
// aside to satellites with room. Otherwise nothing changes.
pub fn Seating.clear_way_home(edit self, edit plan: Plan, site: Size, need: Need) -> Bool {
  moved = aside.make_room(edit @exits, edit plan, need) else return false
  @assign_after(edit plan, moved, site, need.satellite)
  true
}

// The same, by the moves that the next plan would choose. next_plan.stet says why.
pub fn Seating.clear_way_as_next_plan(edit self, edit plan: Plan, site: Size, need: Need) -> Bool {
  if @next_exits is none { @next_exits = Exits(plan, NextPlan {}) }

  edit next = @next_exits else panic("they've just been made")
  moved = aside.make_room(edit next, edit plan, need) else return false
  @assign_after(edit plan, moved, site, need.satellite)
  true
}

// Seats a site in the room that others have just left.
fn Seating.assign_after(edit self, edit plan: Plan, moved: [Size], site: Size, satellite: Size) {
  for other in moved { @note(plan, other) }
  @assign(edit plan, site, satellite)
}
