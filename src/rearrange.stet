// The changes that cross from one group to another, once each has been planned in the capacity
// that was left. There may be very many, so none of them looks at every site as waitlist.stet does.
import ./groups
import ./handout
import ./held { HeldTries }
import ./homing
import ./plan { Plan }
import ./seating { Seating }
import ./single_changes
import ./stuck { StuckSites }

// Returns whether any site gained by spare capacity.
fn hand_out_room(edit seating: Seating, edit plan: Plan, order: [u32]) -> Bool {
  claim if not result {
    every site in order { handout.is_settled_by_grades(plan, site) }
  }

  var start = 0
  while handout.next_to_gain(plan, order, start) is some(at) {
    seating.assign(edit plan, order[at], handout.better_satellite(plan, order[at]))
    seating.give_room_to_held(edit plan)
    start = at + 1
  }

  start > 0
}

// `order` has the groups that have been planned so far. Each step connects a site at the cost of
// none but later ones, or leaves the same ones better off, so this ends.
pub fn rearrange(edit plan: Plan, order: [u32]) {
  claim identical(plan.survey, old plan.survey) and identical(plan.groups, old plan.groups)
  claim every site in order { handout.is_settled_by_grades(plan, site) }

  var seating = Seating(plan, order), held_tries = HeldTries(), stuck_sites = StuckSites()

  // Any change can leave room, so the loop starts over after each, and the earlier steps have first
  // call on that room.
  loop {
    // Seats come before visits and dishes, and go to the groups in turn. So even several changes
    // for a held site come before one for a later group.
    if single_changes.serve(edit seating, edit plan, [:kept, :held]) { continue }
    if held_tries.seat_held(edit seating, edit plan) { continue }
    if single_changes.serve(edit seating, edit plan, groups.later) { continue }

    // Sparing group 1 a visit comes before another site's smaller dish. But a round of the stuck
    // sites may try them all in vain, so it waits until the quick steps have nothing to do.
    if homing.bring_home(edit seating, edit plan, edit stuck_sites, :just_repointed) { continue }
    if seating.give_room(edit plan, seating.queues.preferences(plan)) { continue }
    if homing.bring_home(edit seating, edit plan, edit stuck_sites, :stuck) { continue }

    // The held sites get a last try before the room is handed out, since room that isn't new may be
    // enough by now.
    held_tries.forget()
    if held_tries.seat_held(edit seating, edit plan) { continue }

    // This looks at every site, so it comes last, and any more who would gain are then found from
    // the queues.
    if not hand_out_room(edit seating, edit plan, order) { return }
    seating.queues.list_preferences(plan)
  }
}
