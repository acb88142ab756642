// Brings repointed sites of group 1 home, since later changes can make a move needless.
import ./needs { Need }
import ./plan { Plan }
import ./ranking
import ./seating { Seating }
import ./stuck { Detour, Outcome, StuckSites }

// Takes back a site's move, if those on its own satellite that need a visit anyway can step aside,
// even into its seat. Otherwise nothing changes, and any that has the same detour and bandwidth
// would fail too, so `failed` has those.
fn try_one(
  edit seating: Seating,
  edit plan: Plan,
  site: Size,
  edit failed: Set<(Detour, Int)>,
) -> Outcome {
  if plan.is_at_home(site) { return :was_home }

  detour = Detour {
    home: plan.groups.home_of(site) else panic("group 1 is working"),
    away: plan.satellite_of(site) else panic("group 1 has seats"),
  }

  if failed.has((detour, plan.bandwidth_of(site))) { return :stuck(detour) }

  waiting_held = seating.queues.request(plan, detour.away, :held)?.site
  need = Need { ..Need.at_home(plan, site), most_trouble: ranking.no_extra_visit, waiting_held }

  // Its seat is only lent for the try, so the queues aren't told that it has left.
  plan.unassign(site)
  if seating.clear_way_home(edit plan, site, need) {
    seating.give_room_to_held(edit plan)
    failed = Set()
    return :came_home
  }

  plan.assign(site, detour.away)
  failed.add((detour, plan.bandwidth_of(site)))
  :stuck(detour)
}

// Which of the repointed sites a round tries.
pub type Round =
  | just_repointed  // Each that hasn't been tried since it was moved.
  | stuck           // The rest, until one comes home. If none does, they've all been tried.

// Returns whether any site came home.
pub fn bring_home(
  edit seating: Seating,
  edit plan: Plan,
  edit stuck_sites: StuckSites,
  round: Round,
) -> Bool {
  var failed = Set<(Detour, Int)>()
  match round {
    :just_repointed => stuck_sites.try_first_time(
      seating.queues.take_repointed(),
      turn => try_one(edit seating, edit plan, seating.queues.site_at(turn), edit failed),
    )
    :stuck => stuck_sites.try_again(
      turn => try_one(edit seating, edit plan, seating.queues.site_at(turn), edit failed)
    )
  }
}
