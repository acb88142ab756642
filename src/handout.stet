// Gives spare capacity to the sites that would gain by it.
import parallel
import ./grades { Grade }
import ./offers
import ./plan { Plan }
import ./promises

// Returns the satellite with room that gives a site its smallest dish, and then the most spare
// signal, out of those that `may_win` lets through. One of them has to be usable.
pub fn best_satellite(plan: Plan, site: Size, may_win: fn(Size) -> Bool) -> Size {
  var best = (i32.max_value(), 0)
  plan.each_with_room(plan.bandwidth_of(site), satellite => {
    if may_win(satellite) {
      best = min(best, (offers.exact_offer(plan.survey, site, satellite), satellite))
    }
  })

  best.1
}

pub inline fn present_grade(plan: Plan, site: Size) -> Grade {
  plan.grades.get(site, plan.satellite_of(site) else return grades.weak_grade(plan.survey))
}

pub spec fn is_settled_by_grades(plan: Plan, site: Size) -> Bool {
  not promises.could_go_home(plan, site) and every satellite in 0..plan.survey.satellite_count() {
    if plan.room[satellite] >= plan.bandwidth_of(site) and not plan.is_at_home(site) {
      plan.grades.get(site, satellite) >= present_grade(plan, site)
    }
  }
}

// Whether every satellite that has room for any site is among these.
spec fn covers(plan: Plan, open: [Size]) -> Bool {
  every satellite in 0..plan.survey.satellite_count() {
    if plan.room[satellite] >= (plan.survey.network.sites.least_bandwidth else 0) {
      open.has(satellite)
    }
  }
}

// It's never none. But a proof takes none for a panic, and can't otherwise tell that the calls in a
// parallel search have returned.
inline fn can_gain(plan: Plan, open: [Size], site: Size) -> Bool? {
  claim if result == false and covers(plan, open) { is_settled_by_grades(plan, site) }

  if plan.is_at_home(site) { return false }
  if plan.open_home(site) is not none { return true }

  (bandwidth, grade) = (plan.bandwidth_of(site), present_grade(plan, site))
  for satellite in open {
    if plan.room[satellite] >= bandwidth and plan.grades.get(site, satellite) < grade {
      return true
    }
  }

  false
}

fn first_to_gain(plan: Plan, sites: [u32]) -> Size? {
  claim if result is none {
    every site in sites { is_settled_by_grades(plan, site) }
  }

  open = plan.with_room(plan.survey.network.sites.least_bandwidth else 0)
  parallel.find_where(sites, site => can_gain(plan, open, site) != false)
}

// Returns where a site that would gain by spare capacity should go.
pub fn better_satellite(plan: Plan, site: Size) -> Size {
  grade = present_grade(plan, site)
  plan.open_home(site) else best_satellite(plan, site, each => plan.grades.get(site, each) < grade)
}

// Returns the position of a site that would gain, going round the order from `start`.
pub fn next_to_gain(plan: Plan, order: [u32], start: Size) -> Size? {
  claim if result is none {
    every site in order { is_settled_by_grades(plan, site) }
  }

  first_to_gain(plan, order[start..]).map(n => start + n) else first_to_gain(plan, order[..start])
}

// Hands out spare capacity until no site gains by it. Each change connects a site, shrinks its dish
// or puts it on its own satellite for good, so this ends.
pub fn hand_out_room(edit plan: Plan, order: [u32]) {
  claim every site in order { is_settled_by_grades(plan, site) }

  var start = 0
  while next_to_gain(plan, order, start) is some(at) {
    plan.assign(order[at], better_satellite(plan, order[at]))
    start = at + 1
  }
}
