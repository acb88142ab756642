// Which branches are working, and the groups that are served in turn.
import parallel
import ./survey { Survey }

pub type Group =
  | kept       // Group 1: working branches that their own satellites have capacity for.
  | held       // The other working branches that are marked, and so can't go anywhere else.
  | installed  // Group 2: all other installed branches.
  | new        // Group 3.

// The groups that are served after the held branches.
pub const later = [Group.installed, Group.new]

// Both lists are by site, and are empty if no site has a row in installed.csv.
pub type Groups { groups: List<Group> = [], homes: List<u32?> = [] }
  claim @homes.size == @groups.size

pub spec fn Groups.cover(self, site_count: Size) -> Bool {
  @groups.size == 0 or @groups.size == site_count
}

pub spec fn is_home_of(survey: Survey, site: Size, home: u32?) -> Bool {
  if survey.network.equipment_of(site) is some(had) and survey.can_keep_dish(site, had.satellite) {
    home == had.satellite
  } else {
    home is none
  }
}

// Whether a site is new just if it has no row, has a home just if it's working, and is only in
// group 1 if it is. Of the other working sites, just those that are marked are held.
pub spec fn Groups.are_right_for(self, survey: Survey, site: Size) -> Bool {
  (@of(site) == :new) == (survey.network.equipment_of(site) is none)
    and is_home_of(survey, site, @home_of(site))
    and (@of(site) == :held)
      == (@of(site) != :kept
        and @home_of(site) is not none
        and survey.network.sites.is_marked(site))
    and if @of(site) == :kept { @home_of(site) is not none }
}

// Returns a site's installed satellite, if it's working there.
fn home_in(survey: Survey, site: Size) -> u32? {
  claim is_home_of(survey, site, result)

  had = try survey.network.equipment_of(site)
  if survey.kept_spare(site, had.satellite) is none { none } else { had.satellite }
}

// Serving the least bandwidth first connects the most sites. Ties go in the order of the list.
pub fn by_bandwidth(survey: Survey) -> List<u32> {
  claim every site in 0..survey.site_count() { result.has(u32(site)) }

  var order = List.filled_by(survey.site_count(), site => u32(site))
  order.sort_by_int(site => survey.network.sites.bandwidth(site))
  order
}

// Whether the other comes after a site in that order, which is how a group's sites are served.
pub inline fn comes_after(survey: Survey, other: Size, site: Size) -> Bool {
  (survey.network.sites.bandwidth(other), other) > (survey.network.sites.bandwidth(site), site)
}

pub fn Groups.new(survey: Survey) -> Groups {
  claim result.cover(survey.site_count())
  claim every site in 0..survey.site_count() { result.are_right_for(survey, site) }

  installed = survey.network.installed else return Groups {}
  if installed.all(had => had is none) { return Groups {} }

  homes = parallel.filled_by(survey.site_count(), site => home_in(survey, site))
  var groups: List<Group> = List.filled_by(survey.site_count(), site => {
    if installed[site] is none { return Group.new }
    if homes[site] is not none and survey.network.sites.is_marked(site) {
      :held
    } else {
      :installed
    }
  })

  var room: List<Int> = survey.network.satellites.map(satellite => satellite.capacity)
  for site in by_bandwidth(survey) {
    bandwidth = survey.network.sites.bandwidth(site)
    if homes[site] is some(home) and bandwidth <= room[home] {
      room[home] -= bandwidth
      groups[site] = :kept
    }
  }

  Groups { groups, homes }
}

pub inline fn Groups.are_all_new(self) -> Bool { @groups.is_empty() }

pub inline fn Groups.of(self, site: Size) -> Group {
  if @are_all_new() { :new } else { @groups[site] }
}

// Returns a working branch's own satellite.
pub inline fn Groups.home_of(self, site: Size) -> u32? {
  if @homes.is_empty() { none } else { @homes[site] }
}

// Returns the sites by group, then from the least bandwidth up, and then as they're listed.
pub fn Groups.serving_order(self, survey: Survey) -> List<u32> {
  claim every site in 0..survey.site_count() { result.has(u32(site)) }

  var order = by_bandwidth(survey)
  if not @are_all_new() { order.sort_by_int(site => Int(@of(site))) }
  order
}

// Returns where a group starts in the serving order.
pub fn Groups.start_of(self, group: Group, order: [u32]) -> Size {
  order.partition_point(site => Int(@of(site)) < Int(group))
}
