// Which satellite each site has, and how much room that leaves.
import masks
import ./grades { Grades }
import ./narrow { NarrowList }
import ./survey { Survey }

pub type Plan {
  pub grades: Grades,
  pub readonly seats: NarrowList,       // By site: one more than its satellite, or 0 for none.
  pub readonly room: List<Int>,         // By satellite: how much of its capacity is left.
  pub readonly has_room: List<u64>,     // A bit for each satellite that has any.
  pub readonly site_counts: List<Int>,  // By satellite.
}

// Returns a plan in which no site is connected yet.
pub fn Plan.new(survey: Survey) -> Plan {
  satellites = survey.network.satellites
  var plan = Plan {
    grades: Grades(survey),
    seats: NarrowList(survey.network.sites.count(), satellites.size),
    room: List.filled(satellites.size, 0),
    has_room: List.filled(satellites.size.ceil_div(64), u64(0)),
    site_counts: List.filled(satellites.size, 0),
  }

  for at, satellite in satellites { plan.add_room(at, satellite.capacity) }
  plan
}

pub inline fn Plan.satellite_of(self, site: Size) -> Size? {
  seat = @seats.get(site)
  if seat == 0 { none } else { seat - 1 }
}

pub fn Plan.unconnected(self) -> List<u32> {
  var sites = List<u32>()
  for site in 0..@seats.size {
    if @satellite_of(site) is none { sites.push(u32(site)) }
  }

  sites
}

// Returns a bit for each of the 64 sites from `first` on that's on a satellite.
pub inline fn Plan.sites_on(self, satellite: Size, first: Size) -> u64 {
  @seats.matches(first, satellite + 1)
}

// Visits the satellites that have any room, in order.
pub inline fn Plan.each_with_room(self, visit: fn(Size)) {
  for word, bits in @has_room {
    var rest = bits
    while rest != 0 {
      visit(word * 64 + masks.first_set_bit(rest))
      rest = masks.clear_first_set_bit(rest)
    }
  }
}

inline fn Plan.add_room(edit self, satellite: Size, units: Int) {
  @room[satellite] += units
  edit bits = @has_room[satellite / 64]
  bits = (bits & ~(u64(1) << (satellite % 64))) | (u64(@room[satellite] > 0) << (satellite % 64))
}

// Puts a site on a satellite, in place of any that it had. It has to have room there.
pub inline fn Plan.assign(edit self, survey: Survey, site: Size, satellite: Size) {
  require survey.network.sites.bandwidth(site) <= @room[satellite]

  bandwidth = survey.network.sites.bandwidth(site)
  if @satellite_of(site) is some(previous) {
    @add_room(previous, bandwidth)
    @site_counts[previous] -= 1
  }

  @add_room(satellite, -bandwidth)
  @site_counts[satellite] += 1
  @seats.set(site, satellite + 1)
}
