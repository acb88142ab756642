import random
import ./allocate
import ./grades
import ./model
import ./networks
import ./next_plan { NextPlan }
import ./ranking { ThisPlan }
import ./samples
import ./scenario { Installed }
import ./work

type Several = Int where 1 <= it <= 5

test "it finds the move that trying every site would, as sites come and go" (
  seed: Int,
  site_count: u8,
  satellite_count: Several,
  dish_count: Several,
) {
  scenario = networks.network(seed, Int(site_count) + 1, satellite_count, dish_count)
  (installed, prospects) = (networks.installed(seed, scenario), model.prospects_of(scenario))
  survey = samples.survey_of(scenario, installed)
  var plan = Plan(survey), rng = random.new(seed)
  for site in 0..scenario.sites.size {
    for each in 0..satellite_count {
      plan.grades.set(site, each, grades.exact_grade(survey, site, each))
    }
  }

  plan.start_over()
  var exits = Exits(plan, ThisPlan {})
  for _ in 0..50 {
    (mover, from) = (rng.below(scenario.sites.size), rng.below(satellite_count))
    if prospects[mover][from].dish is not none and plan.room[from] >= plan.bandwidth_of(mover) {
      plan.assign(mover, from)
      exits.note(plan, mover)
    } else {
      plan.unassign(mover)
    }

    least = plan.bandwidth_of(rng.below(scenario.sites.size))
    var moves = List<(Bool, Bool, Int, Size, Size)>()
    for site, listed in scenario.sites {
      if plan.satellite_of(site) != from { continue }
      sizes =
        prospects[site].map(each => each.dish.map(dish => scenario.dishes[dish].diameter_m.units))
      for to, prospect in prospects[site] {
        if to == from or not least <= listed.bandwidth <= plan.room[to] { continue }
        growth = (sizes[to] else continue) - (sizes[from] else panic("it can use its satellite"))
        keeps = installed[site] is some(had) and prospect.spares[had.dish] >= listed.margin_db
        moves.push((plan.is_at_home(site), not keeps, growth, site, to))
      }
    }

    expect exits.best(plan, Need { satellite: from, units: least })
        .map(exit => (exit.site(), exit.to))
      == moves.min().map(move => (move.3, move.4))
  }
}

test "it can rank the moves as the next plan will" (
  seed: Int,
  site_count: u8,
  satellite_count: Several,
  dish_count: Several,
) {
  scenario = networks.network(seed, Int(site_count) + 1, satellite_count, dish_count)
  survey = samples.survey_of(scenario, networks.installed(seed, scenario))
  confirmed = allocate.make_plan(survey)
  next: Installed =
    List.filled_by(survey.site_count(), site => work.equipment_after(confirmed, site))
  later_survey = samples.survey_of(scenario, next)
  later = allocate.make_plan(later_survey)

  var foreseen = Exits(confirmed.plan, NextPlan {}), actual = Exits(later.plan, ThisPlan {})
  for from in 0..satellite_count {
    need = Need { satellite: from, units: 1 }
    expect foreseen.best(confirmed.plan, need) == actual.best(later.plan, need)
  }
}
