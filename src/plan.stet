// Which satellite each site has, and how much room that leaves.
import masks
import ./grades { Grades }
import ./groups { Groups }
import ./narrow { NarrowList }
import ./sites { Entry }
import ./survey { Survey }

// This many satellites' room is compared at once.
const lane_count = 32

pub type Plan {
  pub readonly survey: read Survey,
  pub readonly groups: Groups,
  pub grades: Grades,
  pub readonly seats: NarrowList,  // By site: one more than its satellite, or 0 for none.

  // By satellite, how much of its capacity is left. Zeros fill out the last lanes.
  pub readonly room: List<Int>,
}
  claim @seats.size == @survey.site_count() and @groups.cover(@seats.size)
  claim every seat in @seats.items { seat <= @survey.satellite_count() }
  claim @room.size >= @survey.satellite_count()

  // The whole bandwidths of a satellite's sites never add up to more than its capacity.
  claim every at, satellite in @survey.network.satellites {
    load_on(at, @seats.items, @survey.network.sites.entries) <= satellite.capacity
  }

  // Its room is what they leave.
  claim every at, satellite in @survey.network.satellites {
    @room[at] == satellite.capacity - load_on(at, @seats.items, @survey.network.sites.entries)
  }

pub spec fn load_on(satellite: Int, seats: [Int], sites: [Entry]) -> Int {
  range_list(0, sites.size).sum(site => share_of(site, satellite, seats, sites))
}

spec fn share_of(site: Int, satellite: Int, seats: [Int], sites: [Entry]) -> Int {
  if seats.get(site) == satellite + 1 and sites.get(site) is some(entry) {
    entry.bandwidth
  } else {
    0
  }
}

proof fn reseating(site: Int, seat: Int, satellite: Int, seats: [Int], sites: [Entry]) {
  require 0 <= site < seats.size, seats.size == sites.size

  spec changed = seats.with_item_at(site, seat)
  claim load_on(satellite, changed, sites) - share_of(site, satellite, changed, sites)
    == load_on(satellite, seats, sites) - share_of(site, satellite, seats, sites)

  sum_differs_at(
    range_list(0, sites.size),
    site,
    each => share_of(each, satellite, changed, sites),
    each => share_of(each, satellite, seats, sites),
  )
}

// Returns a plan in which no site is connected yet.
pub fn Plan.new(survey: Survey) -> Plan {
  claim identical(result.survey, survey)
  claim every site in 0..survey.site_count() { result.groups.are_right_for(survey, site) }

  var room: List<Int> = survey.network.satellites.map(satellite => satellite.capacity)
  seats = NarrowList(survey.site_count(), largest: room.size)
  room.grow_to(room.size.round_up(lane_count), 0)
  Plan { survey, groups: Groups(survey), grades: Grades(survey), seats, room }
}

pub inline fn Plan.bandwidth_of(self, site: Size) -> Int { @survey.network.sites.bandwidth(site) }

// How much more room a site needs on a satellite that it isn't on.
pub inline fn Plan.shortfall(self, site: Size, satellite: Size) -> Int {
  @bandwidth_of(site) - @room[satellite]
}

// Whether a site is working, and is on its own satellite. Any other that has a seat needs a visit.
pub inline fn Plan.is_at_home(self, site: Size) -> Bool {
  @groups.home_of(site) is some(home) and @satellite_of(site) == Int(home)
}

// Returns a working site's own satellite, if it isn't on that and there's room for it.
pub inline fn Plan.open_home(self, site: Size) -> Size? {
  home = try @groups.home_of(site)
  if @satellite_of(site) != Int(home) and @room[home] >= @bandwidth_of(site) { home } else { none }
}

pub inline fn Plan.satellite_of(self, site: Size) -> Size? {
  claim @seats.items[site] == if result is some(satellite) { satellite + 1 } else { 0 }

  seat = @seats.get(site)
  if seat == 0 { none } else { seat - 1 }
}

// Returns a bit for each of the 128 sites from `first` on that's on a satellite.
pub inline fn Plan.sites_on(self, satellite: Size, first: Size) -> (u64, u64) {
  @seats.matches(first, satellite + 1)
}

pub fn Plan.with_room(self, bandwidth: Int) -> List<Size> {
  claim every satellite in result {
    satellite < @survey.satellite_count() and @room[satellite] >= bandwidth
  }

  claim every satellite in 0..@survey.satellite_count() {
    if @room[satellite] >= bandwidth { result.has(satellite) }
  }

  var found = List<Size>()
  for satellite in 0..@survey.satellite_count() {
    if @room[satellite] >= bandwidth { found.push(satellite) }
  }

  found
}

// Visits the satellites that have room for a site, in order.
pub inline fn Plan.each_with_room(self, bandwidth: Int, visit: fn(Size)) {
  for first in 0..@room.size by lane_count {
    rooms = @room[first..first + lane_count]
    var rest = u64(masks.bitmask_x32(k => rooms[k] >= bandwidth))
    while rest != 0 {
      visit(first + masks.first_set_bit(rest))
      rest = masks.clear_first_set_bit(rest)
    }
  }
}

// Puts a site on a satellite, in place of any that it had. It has to have room there.
pub inline fn Plan.assign(edit self, site: Size, satellite: Size) {
  require satellite < @survey.satellite_count()
  require @bandwidth_of(site) <= @room[satellite]
  claim @seats.items == (old @seats.items).with_item_at(site, satellite + 1)

  spec (seats, sites) = (@seats.items, @survey.network.sites.entries)
  bandwidth = @bandwidth_of(site)
  if @satellite_of(site) is some(previous) { @room[previous] += bandwidth }
  @room[satellite] -= bandwidth
  @seats.set(site, satellite + 1)
  prove every at, listed in @survey.network.satellites {
    @room[at] == listed.capacity - load_on(at, @seats.items, sites)
  } by {
    reseating(site, satellite + 1, at, seats, sites)
  }
}

pub fn Plan.unassign(edit self, site: Size) {
  claim @seats.items == (old @seats.items).with_item_at(site, 0)

  spec (seats, sites) = (@seats.items, @survey.network.sites.entries)
  if @satellite_of(site) is some(previous) { @room[previous] += @bandwidth_of(site) }
  @seats.set(site, 0)
  prove every at, listed in @survey.network.satellites {
    @room[at] == listed.capacity - load_on(at, @seats.items, sites)
  } by {
    reseating(site, 0, at, seats, sites)
  }
}

// Puts group 1 on its own satellites, and leaves every other site out.
pub fn Plan.start_over(edit self) {
  for site in 0..@seats.size { @unassign(site) }
  for site in 0..@seats.size {
    if @groups.of(site) == :kept {
      @assign(site, @groups.home_of(site) else panic("group 1 is working"))
    }
  }
}

// How many sites each satellite has, and which sites have one and which don't.
pub data Census { site_counts: List<Int>, connected: List<u32>, unconnected: List<u32> }

pub fn Plan.census(self) -> Census {
  claim every site: u32 {
    result.connected.count_of(site) == Int(site < @seats.size and @seats.items[site] != 0)
      and result.unconnected.count_of(site) == Int(site < @seats.size and @seats.items[site] == 0)
  }

  var site_counts = List.filled(@survey.satellite_count(), 0)
  var connected = List<u32>(), unconnected = List<u32>()
  connected.reserve(@seats.size)
  for site in 0..@seats.size {
    if @satellite_of(site) is some(satellite) {
      site_counts[satellite] += 1
      connected.push(u32(site))
    } else {
      unconnected.push(u32(site))
    }
  }

  Census { site_counts, connected, unconnected }
}
