// Picks a satellite for each site. Packing bandwidths perfectly is a bin-packing problem, so this
// doesn't promise the best plan, only one that no single site could improve on.
import parallel
import ./cards
import ./confirm { ConfirmedPlan }
import ./connect
import ./estimate { Estimator }
import ./final_checks
import ./grades
import ./handout
import ./plan { Plan }
import ./rearrange
import ./settle
import ./survey { Survey }
import ./waitlist

// Whether a site could take up spare capacity on a satellite, and so get connected or get a smaller
// dish. A working site would rather stay on its own satellite.
spec fn would_gain(confirmed: ConfirmedPlan, site: Size, satellite: Size) -> Bool {
  (plan, survey) = (confirmed.plan, confirmed.plan.survey)
  (dishes, route) = (survey.network.dishes, survey.route(site, satellite))
  not plan.is_at_home(site)
    and plan.bandwidth_of(site) <= plan.room[satellite]
    and not survey.is_barred(site, satellite)
    and survey.is_above_skyline(route)
    and any dish in 0..dishes.size {
      survey.meets_margin(route, dish)
        and if confirmed.cards[site] is some(card) {
          dishes[dish].diameter_m < dishes[card.dish].diameter_m
        }
    }
}

spec fn is_settled(confirmed: ConfirmedPlan, site: Size) -> Bool {
  every satellite in 0..confirmed.plan.survey.satellite_count() {
    not would_gain(confirmed, site, satellite)
  }
}

// Whether a site is left out, and another has a seat on a satellite that it could take.
spec fn is_in_the_way(plan: Plan, other: Size, site: Size) -> Bool {
  plan.satellite_of(site) is none
    and plan.satellite_of(other) is some(own)
    and plan.survey.can_take(site, own)
}

spec fn could_leave(plan: Plan, site: Size) -> Bool {
  plan.satellite_of(site) is some(own) and any to in 0..plan.survey.satellite_count() {
    to != own and plan.room[to] >= plan.bandwidth_of(site) and plan.survey.can_take(site, to)
  }
}

// Whether the other could then move to a satellite with room, and leave enough for it.
spec fn could_make_way(plan: Plan, other: Size, site: Size) -> Bool {
  is_in_the_way(plan, other, site)
    and plan.satellite_of(other) is some(own)
    and plan.room[own] + plan.bandwidth_of(other) >= plan.bandwidth_of(site)
    and could_leave(plan, other)
}

// Whether the other should have gone without first: it's of the same group, and needs more, or as
// much and is listed later.
spec fn has_jumped_queue(plan: Plan, other: Size, site: Size) -> Bool {
  (theirs, ours) = (plan.bandwidth_of(other), plan.bandwidth_of(site))
  is_in_the_way(plan, other, site)
    and plan.groups.of(other) == plan.groups.of(site)
    and (theirs > ours or (theirs == ours and other > site))
}

// Whether an installed site is left out, though it would fit on a satellite without the new ones.
spec fn has_lost_out_to_new(plan: Plan, site: Size, satellite: Size) -> Bool {
  plan.satellite_of(site) is none
    and plan.survey.network.equipment_of(site) is not none
    and plan.survey.can_take(site, satellite)
    and final_checks.fits_without_new(plan, site, satellite)
}

// Whether a site of group 1 is repointed, though the other needs a visit anyway and could move out
// of its way.
spec fn could_let_home(plan: Plan, other: Size, site: Size) -> Bool {
  final_checks.is_in_home_of(plan, other, site) and could_leave(plan, other)
}

// Whether the estimates found the right size of dish for a site on every satellite.
spec fn has_right_grades(plan: Plan, site: Size) -> Bool {
  every satellite in 0..plan.survey.satellite_count() {
    grades.exact_grade(plan.survey, site, satellite) returns _
      and plan.grades.get(site, satellite) == grades.exact_grade(plan.survey, site, satellite)
  }
}

// Returns a plan that's made from the estimates, with each group in the capacity that's left.
fn draft(take plan: Plan, order: [u32]) -> Plan {
  claim identical(result.survey, old plan.survey) and identical(result.groups, old plan.groups)

  // That they're always right is only tested, since the prover can't follow `exp`, `ln` or `sin`.
  tested claim every site in 0..result.seats.size { has_right_grades(result, site) }

  survey = plan.survey
  estimators = List.filled_by(survey.beams.size, satellite => Estimator(survey, satellite))
  if plan.groups.are_all_new() {
    connect.connect_group(edit plan, estimators, order)
    return plan
  }

  (second, third) = (plan.groups.start_of(:installed, order), plan.groups.start_of(:new, order))
  plan.start_over()
  connect.grade(edit plan, estimators, order[..second])
  if plan.groups.start_of(:held, order) < second { rearrange.rearrange(edit plan, order[..second]) }
  if second < third {
    connect.connect_group(edit plan, estimators, order[second..third])
    settle.settle_group(edit plan, order[second..third], :installed)
    rearrange.rearrange(edit plan, order[..third])
  }

  connect.connect_group(edit plan, estimators, order[third..])
  settle.settle_group(edit plan, order[third..], :new)
  plan
}

// Replaces a site's estimated grades with exact ones, and takes away a satellite that it can't use.
fn correct(edit plan: Plan, site: Size) {
  for satellite in 0..plan.survey.satellite_count() {
    plan.grades.set(site, satellite, grades.exact_grade(plan.survey, site, satellite))
  }

  if handout.present_grade(plan, site) >= grades.weak_grade(plan.survey) { plan.unassign(site) }
}

// Settles a plan and holds it to the exact links. No estimate is known to be wrong, but that isn't
// proved. If one is, its site is corrected and can't be misjudged again, so this ends.
fn finish(take plan: Plan, order: [u32]) -> ConfirmedPlan {
  claim identical(result.plan.survey, old plan.survey)
  claim identical(result.plan.groups, old plan.groups)
  claim every site in order { settle.is_final_by_grades(result.plan, site) }

  loop {
    settle.settle_all(edit plan, order)
    found = cards.cards_for(plan)
    misjudged =
      parallel.filled_by(found.size, site => confirm.is_misjudged(plan, site, found[site]))
    if not misjudged.has(true) { return ConfirmedPlan(plan, found) }

    for site, is_misjudged in misjudged {
      if is_misjudged { correct(edit plan, site) }
    }

    // If one of group 1 was moved to a satellite that it can't use, others have its seat by now.
    kept = order[..plan.groups.start_of(:held, order)]
    if kept.any(site => plan.satellite_of(site) is none) { plan.start_over() }
  }
}

proof fn right_grades_settle(confirmed: ConfirmedPlan, site: Size, satellite: Size) {
  require site < confirmed.cards.size, satellite < confirmed.plan.survey.satellite_count()
  require handout.is_settled_by_grades(confirmed.plan, site), has_right_grades(confirmed.plan, site)
  claim not would_gain(confirmed, site, satellite)

  survey = confirmed.plan.survey
  if survey.is_barred(site, satellite) { return }
  if confirmed.plan.satellite_of(site) is some(own) and confirmed.cards[site] is some(card) {
    (route, grade) = (survey.route(site, satellite), confirmed.plan.grades.get(site, satellite))
    own_grade = confirmed.plan.grades.get(site, own)

    // A lower grade is a smaller dish, and the site's own grade is the size of its card's dish.
    prove grades.is_grade_of(survey, survey.route(site, own), own_grade)
    prove survey.diameters.get(own_grade) == survey.network.dishes[card.dish].diameter_m

    // So where the grade is no lower, no dish that works is smaller.
    prove grades.is_grade_of(survey, route, grade)
    prove if grade >= own_grade and survey.is_above_skyline(route) {
      every dish in 0..survey.network.dishes.size {
        if survey.meets_margin(route, dish) {
          survey.network.dishes[dish].diameter_m >= survey.diameters[own_grade]
        }
      }
    }
  }
}

// A right grade says whether a link can be used.
proof fn right_grades_are_usable(plan: Plan, site: Size, satellite: Size) {
  require satellite < plan.survey.satellite_count(), has_right_grades(plan, site)
  claim if plan.survey.can_take(site, satellite) {
    plan.grades.get(site, satellite) < plan.survey.diameters.size
  }
}

proof fn right_grades_put_installed_first(plan: Plan, site: Size, satellite: Size) {
  require site < plan.seats.size, satellite < plan.survey.satellite_count()
  require has_right_grades(plan, site), plan.groups.are_right_for(plan.survey, site)
  require not final_checks.is_crowded_out(plan, site)
  claim not has_lost_out_to_new(plan, site, satellite)
}

proof fn right_grades_are_fair(plan: Plan, other: Size, site: Size) {
  require site < plan.seats.size, other < plan.seats.size
  require has_right_grades(plan, site), has_right_grades(plan, other)
  require not waitlist.may_make_way(plan, other, site),
    not waitlist.is_out_of_turn(plan, other, site),
    not final_checks.may_let_home(plan, other, site)
  claim not could_make_way(plan, other, site) and not has_jumped_queue(plan, other, site)
  claim not could_let_home(plan, other, site)

  if plan.satellite_of(other) is some(own) {
    right_grades_are_usable(plan, site, own)
    prove every to in 0..plan.survey.satellite_count() {
      if plan.survey.can_take(other, to) { plan.grades.get(other, to) < plan.survey.diameters.size }
    }
  }
}

pub fn make_plan(survey: Survey) -> ConfirmedPlan {
  claim identical(result.plan.survey, survey)

  claim every site in 0..survey.site_count() { result.plan.groups.are_right_for(survey, site) }

  // A working site is on its own satellite whenever that has room for it.
  claim every site in 0..survey.site_count() { not handout.could_go_home(result.plan, site) }

  // No site would gain by a satellite that has room for it, if its estimates were right.
  claim every site in 0..survey.site_count() {
    if has_right_grades(result.plan, site) { is_settled(result, site) }
  }

  // Nor is one left out while another could make way for it, or has taken its turn, and none of
  // group 1 is repointed while another could let it go back.
  claim every site in 0..survey.site_count() {
    every other in 0..survey.site_count() {
      if has_right_grades(result.plan, site) and has_right_grades(result.plan, other) {
        not could_make_way(result.plan, other, site)
          and not has_jumped_queue(result.plan, other, site)
          and not could_let_home(result.plan, other, site)
      }
    }
  }

  // Nor is an installed one left out for the sake of new ones.
  claim every site in 0..survey.site_count() {
    every satellite in 0..survey.satellite_count() {
      if has_right_grades(result.plan, site) {
        not has_lost_out_to_new(result.plan, site, satellite)
      }
    }
  }

  plan = Plan(survey)
  order = plan.groups.serving_order(survey)
  confirmed = finish(draft(plan, order), order)
  prove every site in 0..survey.site_count() { settle.is_final_by_grades(confirmed.plan, site) }
  prove every site in 0..survey.site_count() {
    if has_right_grades(confirmed.plan, site) { is_settled(confirmed, site) }
  } by {
    prove every satellite in 0..survey.satellite_count() {
      not would_gain(confirmed, site, satellite)
    } by {
      right_grades_settle(confirmed, site, satellite)
    }
  }

  prove every site in 0..survey.site_count() {
    every other in 0..survey.site_count() {
      if has_right_grades(confirmed.plan, site) and has_right_grades(confirmed.plan, other) {
        not could_make_way(confirmed.plan, other, site)
          and not has_jumped_queue(confirmed.plan, other, site)
          and not could_let_home(confirmed.plan, other, site)
      }
    }
  } by {
    right_grades_are_fair(confirmed.plan, other, site)
  }

  prove every site in 0..survey.site_count() {
    every satellite in 0..survey.satellite_count() {
      if has_right_grades(confirmed.plan, site) {
        not has_lost_out_to_new(confirmed.plan, site, satellite)
      }
    }
  } by {
    right_grades_put_installed_first(confirmed.plan, site, satellite)
  }

  confirmed
}
