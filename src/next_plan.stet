// Planning again, once this plan's work is done, has to call for no visit. The next plan finds
// every site that has a seat working there, so it only has something to change around a held site
// that's left out. It could do that in two ways, and this plan has to foresee both:
//
// - It ranks moves differently, so beyond the packing's limit it could find a way to keep the held
//   site that this plan missed. So this plan also tries the moves as `NextPlan` ranks them.
// - It picks group 1 afresh, and the held site could come before one that's moved onto its
//   satellite. So this plan makes no move for which `would_be_cut_off` holds.
import ./groups
import ./plan { Plan }
import ./ranking { Ranking, ThisPlan }
import ./scenario { Meters }
import ./survey { Survey }

// Goes by installed.csv as it will be after the work.
pub data NextPlan {}

pub NextPlan is Ranking {
  inline fn is_extra_visit(self, _plan: Plan, _site: Size) -> Bool { true }

  inline fn has_large_dish(self, plan: Plan, site: Size, present: Meters, needed: Meters) -> Bool {
    ThisPlan {}.has_large_dish(plan, site, present, needed) or present >= needed
  }

  fn dish_will_do(self, survey: Survey, site: Size, from: Size, to: Size) -> Bool {
    if survey.kept_spare(site, from) is not none { return survey.kept_spare(site, to) is not none }

    survey.fit(survey.route(site, from)) is :dish(ordered)
      and survey.spare(survey.route(site, to), ordered) >= survey.network.sites.margin(site)
  }
}

// Whether a move would seat a site of group 1 ahead of a held one that's waiting for that
// satellite. The next plan would put the held one in group 1 in its place, and so cut it off.
pub inline fn would_be_cut_off(plan: Plan, site: Size, to: Size, held: Size) -> Bool {
  plan.groups.home_of(held) == u32(to)
    and plan.groups.of(site) == :kept
    and groups.comes_after(plan.survey, site, held)
}
