// The planner goes by the grades, and the promises are about the exact links. These prove that a
// plan that's final by the grades keeps the promises, wherever its grades are right.
import ./confirm { ConfirmedPlan }
import ./final_checks
import ./grades
import ./handout
import ./plan { Plan }
import ./promises {
  could_let_home, could_make_way, has_jumped_queue, has_lost_out_to_new, has_right_grades,
  is_settled, would_gain,
}
import ./settle
import ./waitlist

proof fn right_grades_settle(confirmed: ConfirmedPlan, site: Size, satellite: Size) {
  require site < confirmed.cards.size, satellite < confirmed.plan.survey.satellite_count()
  require handout.is_settled_by_grades(confirmed.plan, site), has_right_grades(confirmed.plan, site)
  claim not would_gain(confirmed, site, satellite)

  survey = confirmed.plan.survey
  if survey.is_barred(site, satellite) { return }
  if confirmed.plan.satellite_of(site) is some(own) and confirmed.cards[site] is some(card) {
    (route, grade) = (survey.route(site, satellite), confirmed.plan.grades.get(site, satellite))
    own_grade = confirmed.plan.grades.get(site, own)

    // A lower grade is a smaller dish, and the site's own grade is the size of its card's dish.
    prove grades.is_grade_of(survey, survey.route(site, own), own_grade)
    prove survey.diameters.get(own_grade) == survey.network.dishes[card.dish].diameter_m

    // So where the grade is no lower, no dish that works is smaller.
    prove grades.is_grade_of(survey, route, grade)
    prove if grade >= own_grade and survey.is_above_skyline(route) {
      every dish in 0..survey.network.dishes.size {
        if survey.meets_margin(route, dish) {
          survey.network.dishes[dish].diameter_m >= survey.diameters[own_grade]
        }
      }
    }
  }
}

// A right grade says whether a link can be used.
proof fn right_grades_are_usable(plan: Plan, site: Size, satellite: Size) {
  require satellite < plan.survey.satellite_count(), has_right_grades(plan, site)
  claim if plan.survey.can_take(site, satellite) {
    plan.grades.get(site, satellite) < plan.survey.diameters.size
  }
}

proof fn right_grades_put_installed_first(plan: Plan, site: Size, satellite: Size) {
  require site < plan.seats.size, satellite < plan.survey.satellite_count()
  require has_right_grades(plan, site), plan.groups.are_right_for(plan.survey, site)
  require not final_checks.is_crowded_out(plan, site)
  claim not has_lost_out_to_new(plan, site, satellite)
}

proof fn right_grades_are_fair(plan: Plan, other: Size, site: Size) {
  require site < plan.seats.size, other < plan.seats.size
  require has_right_grades(plan, site), has_right_grades(plan, other)
  require not waitlist.may_make_way(plan, other, site),
    not waitlist.is_out_of_turn(plan, other, site),
    not final_checks.may_let_home(plan, other, site)
  claim not could_make_way(plan, other, site) and not has_jumped_queue(plan, other, site)
  claim not could_let_home(plan, other, site)

  if plan.satellite_of(other) is some(own) {
    right_grades_are_usable(plan, site, own)
    prove every to in 0..plan.survey.satellite_count() {
      if plan.survey.can_take(other, to) { plan.grades.get(other, to) < plan.survey.diameters.size }
    }
  }
}

pub proof fn final_plan_keeps_promises(confirmed: ConfirmedPlan) {
  spec survey = confirmed.plan.survey

  require promises.has_right_groups(confirmed.plan)
  require every site in 0..survey.site_count() { settle.is_final_by_grades(confirmed.plan, site) }

  claim promises.keeps_working_sites_home(confirmed.plan) and promises.wastes_no_room(confirmed)
  claim promises.is_fair(confirmed.plan) and promises.puts_installed_first(confirmed.plan)

  prove every site in 0..survey.site_count() {
    if has_right_grades(confirmed.plan, site) { is_settled(confirmed, site) }
  } by {
    prove every satellite in 0..survey.satellite_count() {
      not would_gain(confirmed, site, satellite)
    } by {
      right_grades_settle(confirmed, site, satellite)
    }
  }

  prove every site in 0..survey.site_count() {
    every other in 0..survey.site_count() {
      if has_right_grades(confirmed.plan, site) and has_right_grades(confirmed.plan, other) {
        not could_make_way(confirmed.plan, other, site)
          and not has_jumped_queue(confirmed.plan, other, site)
          and not could_let_home(confirmed.plan, other, site)
      }
    }
  } by {
    right_grades_are_fair(confirmed.plan, other, site)
  }

  prove every site in 0..survey.site_count() {
    every satellite in 0..survey.satellite_count() {
      if has_right_grades(confirmed.plan, site) {
        not has_lost_out_to_new(confirmed.plan, site, satellite)
      }
    }
  } by {
    right_grades_put_installed_first(confirmed.plan, site, satellite)
  }
}
