// Why a site needs a second kind of link, by its exact links.
import ./attempts { Attempt }
import ./confirm { ConfirmedPlan }
import ./survey { Survey }

pub type Reason =
  | hidden
  | no_dishes
  | too_weak(Attempt)    // The dish and the visible satellite that come nearest to working.
  | no_room(List<Size>)  // The satellites that it could take.
  | cannot_install       // It's marked, and new.
  | cannot_mend          // It's marked, and installed but not working.

spec fn is_strongest(survey: Survey, site: Size, best: Attempt) -> Bool {
  best.satellite < survey.satellite_count()
    and survey.can_see(site, best.satellite)
    and best.is_right_for(survey, survey.route(site, best.satellite))
    and every satellite in 0..survey.satellite_count() {
      every dish in 0..survey.network.dishes.size {
        if survey.can_see(site, satellite) {
          survey.spare(survey.route(site, satellite), dish) <= best.spare
        }
      }
    }
}

// Returns what stands in the way of a site that's left out, if it can be visited.
fn reason_by_links(survey: Survey, site: Size) -> Reason {
  proved require site < survey.site_count()
  spec count = survey.satellite_count()
  claim result is not :cannot_install | :cannot_mend
  claim (result is :hidden) == every satellite in 0..count { not survey.can_see(site, satellite) }
  claim if result is :no_dishes { survey.network.dishes.is_empty() }
  claim if result is :too_weak(best) {
    is_strongest(survey, site, best) and best.spare < survey.network.sites.margin(site)
  }

  claim if result is :no_room(usable) {
    usable.size > 0
      and every satellite in 0..count { usable.has(satellite) == survey.can_use(site, satellite) }
  }

  claim if result is :no_room(usable) {
    every satellite in usable { satellite < count }
  }

  all: List<Size> = List.filled_by(survey.satellite_count(), satellite => satellite)
  prove every satellite in 0..count { all[satellite] == satellite and all.has(satellite) }
  visible = attempts.visible_routes(survey, site, all)
  if visible.is_empty() { return :hidden }
  if survey.network.dishes.is_empty() { return :no_dishes }

  (tried, margin) = (attempts.attempts_on(survey, visible), survey.network.sites.margin(site))
  usable = tried.filter(each => each.spare >= margin).map(each => each.satellite)
  if not usable.is_empty() { return :no_room(usable) }

  :too_weak(tried.max_by(each => each.spare) else panic("a satellite is visible"))
}

pub fn Reason.new(confirmed: ConfirmedPlan, site: Size) -> Reason {
  require confirmed.cards[site] is none
  spec plan = confirmed.plan
  spec exact = plan.survey
  spec count = exact.satellite_count()
  claim (result is :cannot_install)
    == (exact.network.sites.is_marked(site) and exact.network.equipment_of(site) is none)
  claim if result is not :cannot_install {
    (result is :hidden) == every satellite in 0..count { not exact.can_see(site, satellite) }
  }

  claim if result is :no_dishes { exact.network.dishes.is_empty() }
  claim if result is :too_weak(best) {
    is_strongest(exact, site, best) and best.spare < exact.network.sites.margin(site)
  }

  claim if result is :cannot_mend {
    exact.network.sites.is_marked(site)
      and exact.network.equipment_of(site) is some(had)
      and not exact.can_keep_dish(site, had.satellite)
  }

  // It names just the satellites that the site could take, and none of them has room.
  claim if result is :no_room(usable) {
    usable.size > 0
      and every satellite in 0..count { usable.has(satellite) == exact.can_take(site, satellite) }
  }

  claim if result is :no_room(usable) {
    every satellite in usable {
      satellite < count and plan.room[satellite] < plan.bandwidth_of(site)
    }
  }

  survey = confirmed.plan.survey
  if not survey.network.sites.is_marked(site) { return reason_by_links(survey, site) }

  had = survey.network.equipment_of(site) else return :cannot_install
  if survey.allows(site, had.satellite) { return :no_room([had.satellite]) }

  // The mark is only to blame if a visit could have helped.
  reason = reason_by_links(survey, site)
  if reason is :no_room(_) { :cannot_mend } else { reason }
}
