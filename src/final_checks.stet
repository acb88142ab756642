// The checks at the end of every run with installed dishes. Rearranging isn't proved, so these look
// at every site for a change that it has missed, without using its queues or its search.
import ./groups { Group }
import ./plan { Plan }
import ./promises { fits_without_new, installed_share, is_in_home_of }
import ./waitlist { may_use }

// Whether the grades say that new branches are keeping an installed one off some satellite.
pub spec fn is_crowded_out(plan: Plan, site: Size) -> Bool {
  plan.satellite_of(site) is none
    and plan.groups.of(site) != :new
    and any satellite in 0..plan.survey.satellite_count() {
      may_use(plan, site, satellite) and fits_without_new(plan, site, satellite)
    }
}

fn is_any_crowded_out(plan: Plan, order: [u32]) -> Bool {
  claim if not result {
    every site in order { not is_crowded_out(plan, site) }
  }

  var loads = List.filled(plan.survey.satellite_count(), 0)
  for site in 0..plan.seats.size {
    invariant every satellite, load in loads {
      load == range_list(0, site).sum(other => installed_share(plan, other, satellite))
    }

    if plan.satellite_of(site) is some(own) and plan.groups.of(site) != :new {
      loads[own] += plan.bandwidth_of(site)
    }
  }

  for site in order {
    if plan.satellite_of(site) is not none or plan.groups.of(site) == :new { continue }
    for satellite, listed in plan.survey.network.satellites {
      room = listed.capacity - loads[satellite]
      if plan.bandwidth_of(site) <= room and may_use(plan, site, satellite) { return true }
    }
  }

  false
}

// Whether the grades say that a site of group 1 could go back to its own satellite, if another
// there that needs a visit anyway moved.
pub spec fn may_let_home(plan: Plan, other: Size, site: Size) -> Bool {
  is_in_home_of(plan, other, site)
    and plan.satellite_of(other) is some(own)
    and waitlist.has_way_out(plan, other, own)
}

fn may_any_go_home(plan: Plan, order: [u32]) -> Bool {
  claim if not result {
    every site in order {
      every other in 0..plan.seats.size { not may_let_home(plan, other, site) }
    }
  }

  most = waitlist.most_freed(plan, :needing_visit)
  for site in order {
    if plan.groups.of(site) != :kept or plan.is_at_home(site) { continue }
    home = plan.groups.home_of(site) else panic("group 1 is working")
    if plan.room[home] + most[home] >= plan.bandwidth_of(site) { return true }
  }

  false
}

// Whether the grades say that nothing more is owed to a site, whichever other might give way.
pub spec fn is_served_fairly(plan: Plan, site: Size) -> Bool {
  not is_crowded_out(plan, site) and every other in 0..plan.seats.size {
    not waitlist.may_make_way(plan, other, site)
      and not waitlist.is_out_of_turn(plan, other, site)
      and not may_let_home(plan, other, site)
  }
}

pub fn has_change_left(plan: Plan, order: [u32]) -> Bool {
  claim if not result {
    every site in order { is_served_fairly(plan, site) }
  }

  waitlist.first_with_opening(plan, order, :all) is not none
    or Group.all.any(group => waitlist.first_passed_over(plan, order, group) is not none)
    or is_any_crowded_out(plan, order)
    or may_any_go_home(plan, order)
}
