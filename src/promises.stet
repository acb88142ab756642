// What's promised of every plan. `make_plan` in allocate.stet is proved to keep the first five, and
// the rest are their terms. Packing bandwidths perfectly is a bin-packing problem, so they don't
// promise the best plan, only one that no single site could improve on.
//
// A plan's types promise the rest: `Plan` that no satellite is over its capacity, and
// `ConfirmedPlan` that each card is right, that group 1 keeps its links, and that no site is left
// out while there's room for it.
import ./confirm { ConfirmedPlan }
import ./grades
import ./plan { Plan }

// Each site is in a group that fits what it has installed, and whether that's working.
pub spec fn has_right_groups(plan: Plan) -> Bool {
  every site in 0..plan.survey.site_count() { plan.groups.are_right_for(plan.survey, site) }
}

// A working site is on its own satellite whenever that has room for it.
pub spec fn keeps_working_sites_home(plan: Plan) -> Bool {
  every site in 0..plan.survey.site_count() { not could_go_home(plan, site) }
}

// No site would gain by a satellite that has room for it, if its estimates were right.
pub spec fn wastes_no_room(confirmed: ConfirmedPlan) -> Bool {
  every site in 0..confirmed.plan.survey.site_count() {
    if has_right_grades(confirmed.plan, site) { is_settled(confirmed, site) }
  }
}

// Nor is one left out while another could make way for it, or has taken its turn, and none of
// group 1 is repointed while another could let it go back.
pub spec fn is_fair(plan: Plan) -> Bool {
  every site in 0..plan.survey.site_count() {
    every other in 0..plan.survey.site_count() {
      if has_right_grades(plan, site) and has_right_grades(plan, other) {
        not could_make_way(plan, other, site)
          and not has_jumped_queue(plan, other, site)
          and not could_let_home(plan, other, site)
      }
    }
  }
}

// Nor is an installed one left out for the sake of new ones.
pub spec fn puts_installed_first(plan: Plan) -> Bool {
  every site in 0..plan.survey.site_count() {
    every satellite in 0..plan.survey.satellite_count() {
      if has_right_grades(plan, site) { not has_lost_out_to_new(plan, site, satellite) }
    }
  }
}

// Whether the estimates found the right size of dish for a site on every satellite.
pub spec fn has_right_grades(plan: Plan, site: Size) -> Bool {
  every satellite in 0..plan.survey.satellite_count() {
    grades.exact_grade(plan.survey, site, satellite) returns _
      and plan.grades.get(site, satellite) == grades.exact_grade(plan.survey, site, satellite)
  }
}

// Whether a working site is off its own satellite, though that has room for it.
pub spec fn could_go_home(plan: Plan, site: Size) -> Bool {
  plan.groups.home_of(site) is some(home)
    and plan.satellite_of(site) != Int(home)
    and plan.room.get(home) is some(room)
    and room >= plan.bandwidth_of(site)
}

// Whether a site could take up spare capacity on a satellite, and so get connected or get a smaller
// dish. A working site would rather stay on its own satellite.
pub spec fn would_gain(confirmed: ConfirmedPlan, site: Size, satellite: Size) -> Bool {
  (plan, survey) = (confirmed.plan, confirmed.plan.survey)
  (dishes, route) = (survey.network.dishes, survey.route(site, satellite))
  not plan.is_at_home(site)
    and plan.bandwidth_of(site) <= plan.room[satellite]
    and not survey.is_barred(site, satellite)
    and survey.is_above_skyline(route)
    and any dish in 0..dishes.size {
      survey.meets_margin(route, dish)
        and if confirmed.cards[site] is some(card) {
          dishes[dish].diameter_m < dishes[card.dish].diameter_m
        }
    }
}

pub spec fn is_settled(confirmed: ConfirmedPlan, site: Size) -> Bool {
  every satellite in 0..confirmed.plan.survey.satellite_count() {
    not would_gain(confirmed, site, satellite)
  }
}

// Whether a site is left out, and another has a seat on a satellite that it could take.
spec fn is_in_the_way(plan: Plan, other: Size, site: Size) -> Bool {
  plan.satellite_of(site) is none
    and plan.satellite_of(other) is some(own)
    and plan.survey.can_take(site, own)
}

spec fn could_leave(plan: Plan, site: Size) -> Bool {
  plan.satellite_of(site) is some(own) and any to in 0..plan.survey.satellite_count() {
    to != own and plan.room[to] >= plan.bandwidth_of(site) and plan.survey.can_take(site, to)
  }
}

// Whether the other could then move to a satellite with room, and leave enough for it.
pub spec fn could_make_way(plan: Plan, other: Size, site: Size) -> Bool {
  is_in_the_way(plan, other, site)
    and plan.satellite_of(other) is some(own)
    and plan.room[own] + plan.bandwidth_of(other) >= plan.bandwidth_of(site)
    and could_leave(plan, other)
}

// Whether the other should have gone without first: it's of the same group, and needs more, or as
// much and is listed later.
pub spec fn has_jumped_queue(plan: Plan, other: Size, site: Size) -> Bool {
  (theirs, ours) = (plan.bandwidth_of(other), plan.bandwidth_of(site))
  is_in_the_way(plan, other, site)
    and plan.groups.of(other) == plan.groups.of(site)
    and (theirs > ours or (theirs == ours and other > site))
}

pub spec fn installed_share(plan: Plan, site: Size, satellite: Size) -> Int {
  is_counted = plan.satellite_of(site) == satellite and plan.groups.of(site) != :new
  if is_counted { plan.bandwidth_of(site) } else { 0 }
}

// Whether a satellite would have room for a site, were it not for its new branches.
pub spec fn fits_without_new(plan: Plan, site: Size, satellite: Size) -> Bool {
  range_list(0, plan.seats.size).sum(other => installed_share(plan, other, satellite))
      + plan.bandwidth_of(site)
    <= plan.survey.network.satellites[satellite].capacity
}

// Whether an installed site is left out, though it would fit on a satellite without the new ones.
pub spec fn has_lost_out_to_new(plan: Plan, site: Size, satellite: Size) -> Bool {
  plan.satellite_of(site) is none
    and plan.survey.network.equipment_of(site) is not none
    and plan.survey.can_take(site, satellite)
    and fits_without_new(plan, site, satellite)
}

// Whether a site of group 1 is repointed, and would fit at home without the other, which needs a
// visit anyway.
pub spec fn is_in_home_of(plan: Plan, other: Size, site: Size) -> Bool {
  plan.groups.of(site) == :kept
    and not plan.is_at_home(site)
    and not plan.is_at_home(other)
    and plan.groups.home_of(site) is some(home)
    and plan.satellite_of(other) == Int(home)
    and plan.room[home] + plan.bandwidth_of(other) >= plan.bandwidth_of(site)
}

// Whether a site of group 1 is repointed, though the other needs a visit anyway and could move out
// of its way.
pub spec fn could_let_home(plan: Plan, other: Size, site: Size) -> Bool {
  is_in_home_of(plan, other, site) and could_leave(plan, other)
}
