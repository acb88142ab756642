// Changes a plan until the grades say that no site is owed a better seat.
import ./final_checks
import ./groups { Group }
import ./handout
import ./plan { Plan }
import ./rearrange
import ./waitlist

pub spec fn is_final_by_grades(plan: Plan, site: Size) -> Bool {
  handout.is_settled_by_grades(plan, site) and final_checks.is_served_fairly(plan, site)
}

// Settles one group, whose sites are in `order`, and disturbs no other. Each pass but the last
// connects another site, or one in place of a later one, so this ends.
pub fn settle_group(edit plan: Plan, order: [u32], group: Group) {
  claim identical(plan.survey, old plan.survey) and identical(plan.grades, old plan.grades)
  claim identical(plan.groups, old plan.groups)
  claim if group == :new and plan.groups.are_all_new() {
    every site in order { is_final_by_grades(plan, site) }
  }

  loop {
    handout.hand_out_room(edit plan, order)
    if waitlist.first_with_opening(plan, order, :group(group)) is some(site) {
      waitlist.make_way_for(edit plan, site)
    } else {
      (site, later) = waitlist.first_passed_over(plan, order, group) else return
      satellite = plan.satellite_of(later) else panic("it has a seat")
      plan.unassign(later)
      plan.assign(site, satellite)
    }
  }
}

// Settles all the groups together. The rearranging isn't proved, so its result is checked.
pub fn settle_all(edit plan: Plan, order: [u32]) {
  claim identical(plan.survey, old plan.survey) and identical(plan.groups, old plan.groups)
  claim every site in order { is_final_by_grades(plan, site) }

  if plan.groups.are_all_new() { return settle_group(edit plan, order, :new) }

  rearrange.rearrange(edit plan, order)
  if final_checks.has_change_left(plan, order) { panic("rearranging leaves no change to make") }
}
