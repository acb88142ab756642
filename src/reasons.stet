// Why a site needs a second kind of link, by its exact links.
import ./attempts { Attempt }
import ./confirm { ConfirmedPlan }
import ./survey { Survey }

pub type Reason =
  | hidden
  | no_dishes
  | too_weak(Attempt)    // The dish and the visible satellite that come nearest to working.
  | no_room(List<Size>)  // The satellites that it could use.

spec fn is_strongest(survey: Survey, site: Size, best: Attempt) -> Bool {
  best.satellite < survey.satellite_count()
    and survey.can_see(site, best.satellite)
    and best.is_right_for(survey, survey.route(site, best.satellite))
    and every satellite in 0..survey.satellite_count() {
      every dish in 0..survey.network.dishes.size {
        if survey.can_see(site, satellite) {
          survey.spare(survey.route(site, satellite), dish) <= best.spare
        }
      }
    }
}

pub fn Reason.new(confirmed: ConfirmedPlan, site: Size) -> Reason {
  require confirmed.cards[site] is none
  spec plan = confirmed.plan
  spec exact = plan.survey
  spec count = exact.satellite_count()
  claim (result is :hidden) == every satellite in 0..count { not exact.can_see(site, satellite) }
  claim if result is :no_dishes { exact.network.dishes.is_empty() }
  claim if result is :too_weak(best) {
    is_strongest(exact, site, best) and best.spare < exact.network.sites.margin(site)
  }

  // It names just the satellites that the site could use, and none of them has room.
  claim if result is :no_room(usable) {
    usable.size > 0
      and every satellite in 0..count { usable.has(satellite) == exact.can_use(site, satellite) }
  }

  claim if result is :no_room(usable) {
    every satellite in usable {
      satellite < count and plan.room[satellite] < plan.bandwidth_of(site)
    }
  }

  survey = confirmed.plan.survey
  all: List<Size> = List.filled_by(survey.satellite_count(), satellite => satellite)
  prove every satellite in 0..count { all[satellite] == satellite and all.has(satellite) }
  visible = attempts.visible_routes(survey, site, all)
  if visible.is_empty() { return :hidden }
  if survey.network.dishes.is_empty() { return :no_dishes }

  (tried, margin) = (attempts.attempts_on(survey, visible), survey.network.sites.margin(site))
  usable = tried.filter(each => each.spare >= margin).map(each => each.satellite)
  if not usable.is_empty() { return :no_room(usable) }

  :too_weak(tried.max_by(each => each.spare) else panic("a satellite is visible"))
}
