// Which satellite each site has, and how much room that leaves.
import masks
import ./grades { Grades }
import ./narrow { NarrowList }
import ./survey { Survey }

// This many satellites' room is compared at once.
const lane_count = 32

pub type Plan {
  pub grades: Grades,
  pub readonly seats: NarrowList,  // By site: one more than its satellite, or 0 for none.

  // By satellite, how much of its capacity is left. Zeros fill out the last lanes.
  pub readonly room: List<Int>,
}

// Returns a plan in which no site is connected yet.
pub fn Plan.new(survey: Survey) -> Plan {
  var room: List<Int> = survey.network.satellites.map(satellite => satellite.capacity)
  seats = NarrowList(survey.network.sites.count(), largest: room.size)
  room.grow_to(room.size.round_up(lane_count), 0)
  Plan { grades: Grades(survey), seats, room }
}

pub inline fn Plan.satellite_of(self, site: Size) -> Size? {
  seat = @seats.get(site)
  if seat == 0 { none } else { seat - 1 }
}

// Returns a bit for each of the 128 sites from `first` on that's on a satellite.
pub inline fn Plan.sites_on(self, satellite: Size, first: Size) -> (u64, u64) {
  @seats.matches(first, satellite + 1)
}

// Visits the satellites that have room for a site, in order.
pub inline fn Plan.each_with_room(self, bandwidth: Int, visit: fn(Size)) {
  for first in 0..@room.size by lane_count {
    rooms = @room[first..first + lane_count]
    var rest = u64(masks.bitmask_x32(k => rooms[k] >= bandwidth))
    while rest != 0 {
      visit(first + masks.first_set_bit(rest))
      rest = masks.clear_first_set_bit(rest)
    }
  }
}

// Puts a site on a satellite, in place of any that it had. It has to have room there.
pub inline fn Plan.assign(edit self, survey: Survey, site: Size, satellite: Size) {
  require survey.network.sites.bandwidth(site) <= @room[satellite]

  bandwidth = survey.network.sites.bandwidth(site)
  if @satellite_of(site) is some(previous) { @room[previous] += bandwidth }
  @room[satellite] -= bandwidth
  @seats.set(site, satellite + 1)
}

// How many sites each satellite has, and which have none.
pub data Census { site_counts: List<Int>, unconnected: List<u32> }

pub fn Plan.census(self, survey: Survey) -> Census {
  var site_counts = List.filled(survey.beams.size, 0), unconnected = List<u32>()
  for site in 0..@seats.size {
    if @satellite_of(site) is some(satellite) {
      site_counts[satellite] += 1
    } else {
      unconnected.push(u32(site))
    }
  }

  Census { site_counts, unconnected }
}
