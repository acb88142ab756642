// Picks a satellite for each site: drafts a plan from the estimates, settles it, and holds it to
// the exact links. promises.stet says what's then true of it.
import parallel
import ./cards
import ./confirm { ConfirmedPlan }
import ./connect
import ./estimate { Estimator }
import ./grades
import ./handout
import ./lemmas
import ./plan { Plan }
import ./promises { has_right_grades }
import ./rearrange
import ./settle
import ./survey { Survey }

// Returns a plan that's made from the estimates, with each group in the capacity that's left.
fn draft(take plan: Plan, order: [u32]) -> Plan {
  claim identical(result.survey, old plan.survey) and identical(result.groups, old plan.groups)

  // That they're always right is only tested, since the prover can't follow `exp`, `ln` or `sin`.
  tested claim every site in 0..result.seats.size { has_right_grades(result, site) }

  survey = plan.survey
  estimators = List.filled_by(survey.beams.size, satellite => Estimator(survey, satellite))
  if plan.groups.are_all_new() {
    connect.connect_group(edit plan, estimators, order)
    return plan
  }

  (second, third) = (plan.groups.start_of(:installed, order), plan.groups.start_of(:new, order))
  plan.start_over()
  connect.grade(edit plan, estimators, order[..second])
  if plan.groups.start_of(:held, order) < second { rearrange.rearrange(edit plan, order[..second]) }
  if second < third {
    connect.connect_group(edit plan, estimators, order[second..third])
    settle.settle_group(edit plan, order[second..third], :installed)
    rearrange.rearrange(edit plan, order[..third])
  }

  connect.connect_group(edit plan, estimators, order[third..])
  settle.settle_group(edit plan, order[third..], :new)
  plan
}

// Replaces a site's estimated grades with exact ones, and takes away a satellite that it can't use.
fn correct(edit plan: Plan, site: Size) {
  for satellite in 0..plan.survey.satellite_count() {
    plan.grades.set(site, satellite, grades.exact_grade(plan.survey, site, satellite))
  }

  if handout.present_grade(plan, site) >= grades.weak_grade(plan.survey) { plan.unassign(site) }
}

// Settles a plan and holds it to the exact links. No estimate is known to be wrong, but that isn't
// proved. If one is, its site is corrected and can't be misjudged again, so this ends.
fn finish(take plan: Plan, order: [u32]) -> ConfirmedPlan {
  claim identical(result.plan.survey, old plan.survey)
  claim identical(result.plan.groups, old plan.groups)
  claim every site in order { settle.is_final_by_grades(result.plan, site) }

  loop {
    settle.settle_all(edit plan, order)
    found = cards.cards_for(plan)
    misjudged =
      parallel.filled_by(found.size, site => confirm.is_misjudged(plan, site, found[site]))
    if not misjudged.has(true) { return ConfirmedPlan(plan, found) }

    for site, is_misjudged in misjudged {
      if is_misjudged { correct(edit plan, site) }
    }

    // If one of group 1 was moved to a satellite that it can't use, others have its seat by now.
    kept = order[..plan.groups.start_of(:held, order)]
    if kept.any(site => plan.satellite_of(site) is none) { plan.start_over() }
  }
}

pub fn make_plan(survey: Survey) -> ConfirmedPlan {
  claim identical(result.plan.survey, survey)
  claim promises.has_right_groups(result.plan)
  claim promises.keeps_working_sites_home(result.plan)
  claim promises.wastes_no_room(result)
  claim promises.is_fair(result.plan)
  claim promises.puts_installed_first(result.plan)

  plan = Plan(survey)
  order = plan.groups.serving_order(survey)
  confirmed = finish(draft(plan, order), order)
  prove every site in 0..survey.site_count() { settle.is_final_by_grades(confirmed.plan, site) }
  proof lemmas.final_plan_keeps_promises(confirmed)
  confirmed
}
