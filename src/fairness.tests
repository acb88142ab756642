// Holds a plan to the rules in NOTES.md for installed branches, without the planner's own groups,
// grades or searches. A failure names each rule that broke, and the site.
import ./allocate
import ./confirm { ConfirmedPlan }
import ./layouts { Layout, satellites_in, seeing }
import ./model { Group }
import ./samples
import ./scenario { Installed }
import ./work { Work }

// A branch's bandwidth, and the other satellites that it could use.
type Leaver = (Int, List<Int>)

// Tries every way for some branches to stay or go straight to a satellite with room.
fn most_freed_by(leavers: [Leaver], edit room: List<Int>) -> Int {
  (bandwidth, others) = leavers.first() else return 0
  var most = most_freed_by(leavers[1..], edit room)
  for to in others.filter(to => room[to] >= bandwidth) {
    room[to] -= bandwidth
    most = max(most, bandwidth + most_freed_by(leavers[1..], edit room))
    room[to] += bandwidth
  }

  most
}

// Whether there's a way for branches to free this much, and it's within the limit of eight.
fn could_free(needed: Int, branches: [Leaver], take room: List<Int>) -> Bool {
  leavers = branches.filter(((bandwidth, others)) => others.any(to => room[to] >= bandwidth))
  leavers.size <= 8 and most_freed_by(leavers, edit room) >= needed
}

// A plan, and the facts about its network.
data Review {
  // By site.
  given: List<Size?>,
  needs: List<Int>,
  homes: List<Size?>,  // A working branch's own satellite.
  usable: List<List<Int>>,
  groups: List<Group>,

  // By satellite.
  seated: List<List<Int>>,
  room: List<Int>,
}

fn Review.new(layout: Layout, given: [Size?]) -> Review {
  (scenario, installed) = (layout.scenario(), layout.installed())
  (prospects, sites) = (model.prospects_of(scenario), List.filled_by(given.size, site => site))
  needs: List<Int> = scenario.sites.map(site => site.bandwidth)
  homes: List<Size?> = sites.map(site => {
    had = installed[site] else return none
    prospect = prospects[site][had.satellite]
    works = prospect.is_visible and prospect.spares[had.dish] >= scenario.sites[site].margin_db
    if works { Int(had.satellite) } else { none }
  })

  can_visit = scenario.sites.map(site => site.can_visit == :yes)
  satellites = List.filled_by(scenario.satellites.size, satellite => satellite)
  usable = sites.map(site => satellites.filter(satellite => {
    prospects[site][satellite].dish is not none and (can_visit[site] or homes[site] == satellite)
  }))

  groups: List<Group> = sites.map(site => {
    home = homes[site] else return if installed[site] is none { Group.group_3 } else { :group_2 }
    ahead =
      sites.filter(other => homes[other] == home and (needs[other], other) <= (needs[site], site))
    if ahead.sum(other => needs[other]) <= layout.capacities[home] { return :group_1 }
    if can_visit[site] { :group_2 } else { :held }
  })

  seated = satellites.map(satellite => sites.filter(site => given[site] == satellite))
  room = satellites.map(at => layout.capacities[at] - seated[at].sum(site => needs[site]))
  Review { given, needs, homes, usable, groups, seated, room }
}

fn Review.sites_where(self, holds: fn(Int) -> Bool) -> List<Int> {
  List.filled_by(@given.size, site => site).filter(holds)
}

fn Review.load_of(self, sites: [Int]) -> Int { sites.sum(site => @needs[site]) }

fn Review.shortfall(self, site: Int, satellite: Int) -> Int { @needs[site] - @room[satellite] }

fn Review.comes_before(self, site: Int, other: Int) -> Bool {
  (@needs[site], site) < (@needs[other], other)
}

fn Review.elsewhere(self, site: Int) -> List<Int> { @usable[site].filter(to => @given[site] != to) }

fn Review.leavers(self, sites: [Int]) -> List<Leaver> {
  sites.map(site => (@needs[site], @elsewhere(site)))
}

// Whether one of some sites could move to a satellite with room, and free this much.
fn Review.could_one_free(self, sites: [Int], needed: Int) -> Bool {
  sites.any(
    site => @needs[site] >= needed and @elsewhere(site).any(to => @room[to] >= @needs[site])
  )
}

// Returns a working branch's own satellite, if it isn't on it.
fn Review.lost_home(self, site: Int) -> Size? {
  if @given[site] == @homes[site] { none } else { @homes[site] }
}

// Returns the branches on a satellite that need a visit anyway.
fn Review.visited_on(self, satellite: Int) -> List<Int> {
  @seated[satellite].filter(site => @homes[site] != satellite)
}

// Whether a branch is left out, and this holds of a satellite that it could use.
fn Review.is_left_out_though(self, site: Int, holds: fn(Int) -> Bool) -> Bool {
  @given[site] is none and @usable[site].any(holds)
}

fn Review.has_unusable_satellite(self, site: Int) -> Bool {
  @given[site] is some(own) and not @usable[site].has(own)
}

fn Review.is_on_overloaded_satellite(self, site: Int) -> Bool {
  @given[site] is some(own) and @room[own] < 0
}

fn Review.is_left_out_beside_room(self, site: Int) -> Bool {
  @is_left_out_though(site, own => @shortfall(site, own) <= 0)
}

fn Review.is_away_despite_room_at_home(self, site: Int) -> Bool {
  @lost_home(site) is some(home) and @shortfall(site, home) <= 0
}

fn Review.is_left_out_for_want_of_one_move(self, site: Int) -> Bool {
  @is_left_out_though(site, own => @could_one_free(@seated[own], @shortfall(site, own)))
}

fn Review.is_passed_over_in_its_group(self, site: Int) -> Bool {
  @is_left_out_though(site, own => @seated[own].any(other => {
    @groups[other] == @groups[site] and @comes_before(site, other)
  }))
}

fn Review.is_left_out_for_a_later_group(self, site: Int) -> Bool {
  @is_left_out_though(site, own => Group.all.any(later => {
    removable = @seated[own].filter(other => @groups[other] == later)
    later.is_after(@groups[site]) and @load_of(removable) >= @shortfall(site, own)
  }))
}

fn Review.is_cut_off_from_group_1(self, site: Int) -> Bool {
  @groups[site] == :group_1 and @given[site] is none
}

fn Review.is_repointed_for_want_of_one_move(self, site: Int) -> Bool {
  @groups[site] == :group_1
    and @lost_home(site) is some(home)
    and @could_one_free(@visited_on(home), @shortfall(site, home))
}

fn Review.is_repointed_though_others_could_step_aside(self, site: Int) -> Bool {
  (:group_1, some(home), some(away)) =
    (@groups[site], @lost_home(site), @given[site]) else return false
  var with_its_seat = @room
  with_its_seat[away] += @needs[site]

  // Rule 11 comes first, and the next plan would cut off one of group 1 that took a seat ahead of a
  // held branch.
  waiting =
    @sites_where(each => @groups[each] == :held and @homes[each] == away and @given[each] is none)
  leavers: List<Leaver> = @visited_on(home).map(other => {
    is_ahead = @groups[other] == :group_1 and waiting.any(held => @comes_before(held, other))
    (@needs[other], @elsewhere(other).filter(to => to != away or not is_ahead))
  })

  could_free(@shortfall(site, home), leavers, with_its_seat)
}

fn Review.is_held_out_though_others_could_step_aside(self, site: Int) -> Bool {
  @groups[site] == :held
    and @lost_home(site) is some(home)
    and could_free(@shortfall(site, home), @leavers(@seated[home]), @room)
}

fn Review.is_held_out_by_later_groups(self, site: Int) -> Bool {
  (:held, some(home)) = (@groups[site], @lost_home(site)) else return false
  later = @seated[home].filter(other => @groups[other].is_after(:held))
  earlier = @seated[home].filter(other => not @groups[other].is_after(:held))
  could_free(@shortfall(site, home) - @load_of(later), @leavers(earlier), @room)
}

// Each way for a plan to wrong a site, and the rule that it breaks.
table Fault                                | rule: Str {
  unusable_satellite                       | "1, 3 or 10"
  overloaded_satellite                     | "2"
  left_out_beside_room                     | "6"
  away_despite_room_at_home                | "6"
  left_out_for_want_of_one_move            | "7"
  passed_over_in_its_group                 | "7"
  left_out_for_a_later_group               | "7"
  cut_off_from_group_1                     | "8"
  repointed_for_want_of_one_move           | "8"
  repointed_though_others_could_step_aside | "8"
  held_out_though_others_could_step_aside  | "9"
  held_out_by_later_groups                 | "9"
}

fn Review.has(self, fault: Fault, site: Int) -> Bool {
  match fault {
    :unusable_satellite => @has_unusable_satellite(site)
    :overloaded_satellite => @is_on_overloaded_satellite(site)
    :left_out_beside_room => @is_left_out_beside_room(site)
    :away_despite_room_at_home => @is_away_despite_room_at_home(site)
    :left_out_for_want_of_one_move => @is_left_out_for_want_of_one_move(site)
    :passed_over_in_its_group => @is_passed_over_in_its_group(site)
    :left_out_for_a_later_group => @is_left_out_for_a_later_group(site)
    :cut_off_from_group_1 => @is_cut_off_from_group_1(site)
    :repointed_for_want_of_one_move => @is_repointed_for_want_of_one_move(site)
    :repointed_though_others_could_step_aside => @is_repointed_though_others_could_step_aside(site)
    :held_out_though_others_could_step_aside => @is_held_out_though_others_could_step_aside(site)
    :held_out_by_later_groups => @is_held_out_by_later_groups(site)
  }
}

fn faults_in(layout: Layout, given: [Size?]) -> List<Text> {
  review = Review(layout, given)
  Fault.all.flat_map(fault => {
    sites = review.sites_where(site => review.has(fault, site))
    sites.map(site => "rule {fault.rule}, site {site}: {fault.name}")
  })
}

test "a plan that's unfair is told which rule it breaks" {
  layout = Layout { capacities: [1], branches: [seeing([0]), seeing([0]).broken_on(0)] }
  expect faults_in(layout, [none, 0]) == []
  expect faults_in(layout, [0, none]) == ["rule 7, site 1: left_out_for_a_later_group"]
}

// Rule 11: planning again moves nobody, and calls for no visit.
pub fn expect_lasting(layout: Layout, confirmed: ConfirmedPlan) {
  given = satellites_in(confirmed)
  next: Installed = List.filled_by(given.size, site => work.equipment_after(confirmed, site))
  later_survey = samples.survey_of(layout.scenario(), next)
  later = allocate.make_plan(later_survey)
  expect satellites_in(later) == given
  for site, own in given { expect own is none or not Work(later, site).needs_visit() }
}

pub fn expect_fair_and_lasting_plan(layout: Layout) {
  survey = layout.survey()
  confirmed = allocate.make_plan(survey)
  given = satellites_in(confirmed)
  expect faults_in(layout, given) == []
  expect given == model.satellites_of(layout.scenario(), layout.installed())
  expect_lasting(layout, confirmed)
}
