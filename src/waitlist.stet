// A last look at the sites that are left out. The search in reshuffle.stet is quick because it only
// tries the first site in line for each move, and never comes back to one that it has refused. This
// tries every move, and gives any room that turned up later to the site whose turn it was.
import ./grades { Grade }
import ./groups { Group, comes_after }
import ./plan { Plan }
import ./scenario { Meters }

pub inline fn may_use(plan: Plan, site: Size, satellite: Size) -> Bool {
  plan.grades.get(site, satellite) < grades.weak_grade(plan.survey)
}

inline fn may_move(plan: Plan, site: Size, own: Size, to: Size) -> Bool {
  to != own and plan.room[to] >= plan.bandwidth_of(site) and may_use(plan, site, to)
}

pub spec fn has_way_out(plan: Plan, site: Size, own: Size) -> Bool {
  any to in 0..plan.survey.satellite_count() { may_move(plan, site, own, to) }
}

// Whether the grades say that a site that's left out would fit if another moved.
pub spec fn may_make_way(plan: Plan, other: Size, site: Size) -> Bool {
  plan.satellite_of(site) is none
    and plan.satellite_of(other) is some(own)
    and may_use(plan, site, own)
    and plan.room[own] + plan.bandwidth_of(other) >= plan.bandwidth_of(site)
    and has_way_out(plan, other, own)
}

// Which sites may be asked to move.
pub type Among = group(Group) | needing_visit | all

pub inline fn Among.has(self, plan: Plan, site: Size) -> Bool {
  match self {
    :group(group) => plan.groups.of(site) == group
    :needing_visit => not plan.is_at_home(site)
    :all => true
  }
}

// Returns the most bandwidth that one move would free on each satellite.
pub fn most_freed(plan: Plan, movers: Among) -> List<Int> {
  claim result.size == plan.survey.satellite_count()
  claim every site in 0..plan.seats.size {
    if plan.satellite_of(site) is some(own)
        and movers.has(plan, site)
        and has_way_out(plan, site, own) {
      plan.bandwidth_of(site) <= result[own]
    }
  }

  open = plan.with_room(plan.survey.network.sites.least_bandwidth else 0)
  var most = List.filled(plan.survey.satellite_count(), 0)
  for site in 0..plan.seats.size {
    own = plan.satellite_of(site) else continue
    bandwidth = plan.bandwidth_of(site)
    if bandwidth > most[own]
        and movers.has(plan, site)
        and open.any(to => may_move(plan, site, own, to)) {
      most[own] = bandwidth
    }
  }

  most
}

// Returns the first site in the order that's left out, and that one move would make room for.
pub fn first_with_opening(plan: Plan, order: [u32], movers: Among) -> u32? {
  claim if result is none {
    every site in order {
      every other in 0..plan.seats.size {
        if movers.has(plan, other) { not may_make_way(plan, other, site) }
      }
    }
  }

  most = most_freed(plan, movers)
  for site in order {
    if plan.satellite_of(site) is not none { continue }
    for satellite, freed in most {
      if plan.room[satellite] + freed >= plan.bandwidth_of(site)
          and may_use(plan, site, satellite) {
        return site
      }
    }
  }

  none
}

// Seats such a site where its dish is smallest, by the move that makes another's of its group grow
// least. Spare capacity has to have been handed out first.
pub fn make_way_for(edit plan: Plan, site: Size) {
  diameters = plan.survey.diameters
  var best: (Grade, Meters, Size, Size, Size)? = none
  for other in 0..plan.seats.size {
    own = plan.satellite_of(other) else continue
    if plan.room[own] + plan.bandwidth_of(other) < plan.bandwidth_of(site) { continue }
    if plan.groups.of(other) != plan.groups.of(site) or not may_use(plan, site, own) { continue }

    plan.each_with_room(plan.bandwidth_of(other), to => {
      if may_move(plan, other, own, to) {
        growth = diameters[plan.grades.get(other, to)] - diameters[plan.grades.get(other, own)]
        way = (plan.grades.get(site, own), growth, other, to, own)
        best = min(way, best else way)
      }
    })
  }

  (_, _, mover, to, freed) = best else panic("the site has an opening")
  plan.assign(mover, to)
  plan.assign(site, freed)
}

// Whether the grades say that a site that's left out could use the seat of one that comes after it
// in its group.
pub spec fn is_out_of_turn(plan: Plan, other: Size, site: Size) -> Bool {
  plan.satellite_of(site) is none
    and plan.satellite_of(other) is some(own)
    and may_use(plan, site, own)
    and plan.groups.of(other) == plan.groups.of(site)
    and comes_after(plan.survey, other, site)
}

// Returns the site of a group that comes last on each satellite.
fn last_seated(plan: Plan, group: Group) -> List<Size?> {
  claim result.size == plan.survey.satellite_count()
  claim every site in 0..plan.seats.size {
    if plan.satellite_of(site) is some(own) and plan.groups.of(site) == group {
      result[own] is some(last)
        and last < plan.seats.size
        and not comes_after(plan.survey, site, last)
    }
  }

  var lasts: List<Size?> = List.filled(plan.survey.satellite_count(), none)
  for site in 0..plan.seats.size {
    own = plan.satellite_of(site) else continue
    if plan.groups.of(site) != group { continue }
    if lasts[own] is some(last) and comes_after(plan.survey, last, site) { continue }
    lasts[own] = site
  }

  lasts
}

// Returns whichever comes last, of a site and those of `lasts` whose satellites it could use.
fn last_in_reach(plan: Plan, lasts: [Size?], site: Size) -> Size {
  claim every satellite, found in lasts {
    if found is some(last) and may_use(plan, site, satellite) {
      not comes_after(plan.survey, last, result)
    }
  }

  var latest = site
  for satellite, found in lasts {
    last = found else continue
    if may_use(plan, site, satellite) and comes_after(plan.survey, last, latest) { latest = last }
  }

  latest
}

// Returns the first site of a group that's left out while one that comes after it has a seat that
// it could use, and the last such one.
pub fn first_passed_over(plan: Plan, order: [u32], group: Group) -> (Size, Size)? {
  claim if result is none {
    every site in order {
      every other in 0..plan.seats.size {
        if plan.groups.of(site) == group { not is_out_of_turn(plan, other, site) }
      }
    }
  }

  lasts = last_seated(plan, group)
  for site in order {
    if plan.satellite_of(site) is not none or plan.groups.of(site) != group { continue }
    latest = last_in_reach(plan, lasts, site)
    if latest != site { return (site, latest) }
  }

  none
}
