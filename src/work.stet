// What an installer has to do at a branch that has a card, by its exact link.
import ./confirm { ConfirmedPlan }
import ./scenario { Decibels, Equipment }

pub type Job =
  | install
  | keep(Decibels)  // The old dish has this much signal to spare.
  | replace(Size)   // The old dish.

pub data Work {
  satellite: Size,
  dish: Size,  // The one that will be on the roof.
  job: Job,
  repoint_from: Size?,
}

pub fn Work.new(confirmed: ConfirmedPlan, site: Size) -> Work {
  spec exact = confirmed.plan.survey
  claim confirmed.plan.satellite_of(site) == result.satellite
  claim (result.job is :install) == (exact.network.equipment_of(site) is none)
  claim (result.job is :keep(_)) == exact.can_keep_dish(site, result.satellite)
  claim if result.job is :keep(spare) {
    exact.network.equipment_of(site) is some(had)
      and result.dish == had.dish
      and spare == exact.spare(exact.route(site, result.satellite), had.dish)
  } else {
    confirmed.cards[site] is some(card) and result.dish == card.dish
  }

  // Whichever dish is on the roof afterward keeps the branch connected.
  claim exact.meets_margin(exact.route(site, result.satellite), result.dish)

  // A marked branch gets no visit, and no dish is ordered for it.
  claim if exact.network.sites.is_marked(site) {
    not result.needs_visit() and not result.needs_dish()
  }

  survey = confirmed.plan.survey
  card = confirmed.cards[site] else panic("only a site with a card has work")
  satellite = confirmed.plan.satellite_of(site) else panic("a site with a card has a satellite")
  had = survey.network.equipment_of(site)
    else return Work { satellite, dish: card.dish, job: :install, repoint_from: none }

  repoint_from: Size? = if had.satellite == satellite { none } else { had.satellite }
  if survey.kept_spare(site, satellite) is some(spare) {
    Work { satellite, dish: had.dish, job: :keep(spare), repoint_from }
  } else {
    Work { satellite, dish: card.dish, job: :replace(had.dish), repoint_from }
  }
}

pub fn Work.needs_dish(self) -> Bool { @job is not :keep(_) }
pub fn Work.needs_visit(self) -> Bool { @needs_dish() or @repoint_from is not none }

// Returns a site's row in installed.csv as it will be after the work.
pub fn equipment_after(confirmed: ConfirmedPlan, site: Size) -> Equipment? {
  spec listed = confirmed.plan.survey.network

  // Nobody goes to a marked branch, so whatever is on its roof stays there.
  claim if listed.sites.is_marked(site) { result == listed.equipment_of(site) }
  claim if not listed.sites.is_marked(site) { (result is none) == (confirmed.cards[site] is none) }

  if confirmed.cards[site] is none {
    network = confirmed.plan.survey.network
    return if network.sites.is_marked(site) { network.equipment_of(site) } else { none }
  }

  work = Work(confirmed, site)
  Equipment { satellite: u32(work.satellite), dish: u32(work.dish) }
}
