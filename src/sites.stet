// All the sites, packed into a few lists. One takes about 70 bytes here, with its name and skyline.
import ./narrow { NarrowList }
import ./skylines { PackedObstacle, SkylineBuilder, Skylines }
import ./scenario {
  Decibels, Dish, Equipment, Installed, Obstacle, Place, Satellite, Scenario, Site,
}

// A Place in fixed point, with as many decimal places as `place_digits` gives each field.
pub type PackedPlace = [i32; 6]

pub const place_digits = [7, 7, 5, 6, 7, 7]
const place_scales = [1e7, 1e7, 1e5, 1e6, 1e7, 1e7]

// No real availability is negative, so this marks a place that's kept in full, somewhere else.
const not_packed = -1

inline fn unpacked(packed: PackedPlace) -> Place {
  Place {
    latitude: F64(packed[0]) / place_scales[0],
    longitude: F64(packed[1]) / place_scales[1],
    altitude_m: F64(packed[2]) / place_scales[2],
    rain_mm_h: F64(packed[3]) / place_scales[3],
    rain_height_km: F64(packed[4]) / place_scales[4],
    availability_percent: F64(packed[5]) / place_scales[5],
  }
}

// Returns none if packing would lose anything, even the sign of a zero.
fn packed(place: Place) -> PackedPlace? {
  claim if result is some(units) { identical(unpacked(units), place) }

  Place { latitude, longitude, altitude_m, rain_mm_h, rain_height_km, availability_percent } = place
  var units = [i32(0); 6]
  for i, number in [
    latitude,
    longitude,
    altitude_m,
    rain_mm_h,
    rain_height_km,
    availability_percent,
  ] {
    units[i] = i32(try (number * place_scales[i]).round().to_int(i32.min_value(), i32.max_value()))
    if (F64(units[i]) / place_scales[i]).bits() != number.bits() { return none }
  }

  units
}

// What's kept of a site, apart from its skyline. The margin is in hundredths of a dB.
pub spec data Entry { name: List<u8>, place: Place, margin: Int, bandwidth: Int, is_marked: Bool }

pub spec fn entry_of(site: Site) -> Entry {
  Entry {
    name: site.name.bytes,
    place: site.place(),
    margin: site.margin_db.units,
    bandwidth: site.bandwidth,
    is_marked: site.can_visit == :no,
  }
}

// A place that's `not_packed` starts with its position in `full`.
spec fn stands_for(units: PackedPlace, full: [Place], place: Place) -> Bool {
  if units[5] == not_packed {
    0 <= units[0] < full.size and identical(full[units[0]], place)
  } else {
    identical(unpacked(units), place)
  }
}

spec fn has_name(names: [u8], start: Int, end: Int, name: [u8]) -> Bool {
  0 <= start <= end <= names.size and names[start..end] == name
}

// A run of sites that's being collected, without their skylines.
pub type SiteBatch {
  pub readonly entries: ProofOnly<List<Entry>> = proof_only([]),
  places: List<PackedPlace> = [],
  unpacked_places: List<Place> = [],
  margins: List<u16> = [],
  bandwidths: List<Int> = [],
  marks: List<Bool> = [],
  names: List<u8> = [],
  name_ends: List<Int> = [],
}
  claim @entries.size == @places.size == @margins.size == @bandwidths.size == @name_ends.size
  claim @names.size == (@name_ends.last() else 0)
  claim @marks.size == @entries.size
  claim every at, entry in @entries { @marks[at] == entry.is_marked }
  claim every at, entry in @entries { stands_for(@places[at], @unpacked_places, entry.place) }
  claim every at, entry in @entries {
    @margins[at] == entry.margin and @bandwidths[at] == entry.bandwidth
  }
  claim every at, entry in @entries {
    has_name(@names, if at == 0 { 0 } else { @name_ends[at - 1] }, @name_ends[at], entry.name)
  }

pub fn SiteBatch.with_room(count: Size, name_bytes: Size) -> SiteBatch {
  claim result.entries.size == 0

  var batch = SiteBatch {}
  batch.places.reserve(count)
  batch.margins.reserve(count)
  batch.bandwidths.reserve(count)
  batch.marks.reserve(count)
  batch.names.reserve(name_bytes)
  batch.name_ends.reserve(count)
  batch
}

inline fn SiteBatch.push(
  edit self,
  name: [u8],
  units: PackedPlace,
  margin: u16,
  bandwidth: Int,
  is_marked: Bool,
  place: ProofOnly<Place>,
) {
  proved require stands_for(units, @unpacked_places, place)
  claim identical(@entries, old @entries + [Entry { name, place, margin, bandwidth, is_marked }])

  @places.push(units)
  @margins.push(margin)
  @bandwidths.push(bandwidth)
  @marks.push(is_marked)
  @names.extend(name)
  @name_ends.push(@names.size)
  @entries = proof_only(@entries + [Entry { name, place, margin, bandwidth, is_marked }])
}

pub inline fn SiteBatch.push_packed(
  edit self,
  name: [u8],
  place: PackedPlace,
  margin: u16,
  bandwidth: Int,
  is_marked: Bool,
) {
  require place[5] != not_packed
  claim identical(
    @entries,
    old @entries + [Entry { name, place: unpacked(place), margin, bandwidth, is_marked }],
  )

  @push(name, place, margin, bandwidth, is_marked, proof_only(unpacked(place)))
}

pub fn SiteBatch.push_site(edit self, site: Site) {
  claim identical(@entries, old @entries + [entry_of(site)])

  (place, margin, is_marked) = (site.place(), u16(site.margin_db.units), site.can_visit == :no)
  if packed(place) is some(units) {
    return @push_packed(site.name, units, margin, site.bandwidth, is_marked)
  }

  marker = [i32(@unpacked_places.size), 0, 0, 0, 0, not_packed]
  @unpacked_places.push(place)
  @push(site.name, marker, margin, site.bandwidth, is_marked, proof_only(place))
}

pub type Sites {
  pub readonly entries: ProofOnly<List<Entry>> = proof_only([]),
  places: List<PackedPlace> = [],
  unpacked_places: List<Place> = [],
  margins: List<u16> = [],
  bandwidths: NarrowList = NarrowList(0, 0),
  pub readonly least_bandwidth: Int? = none,
  marks: List<Bool> = [],
  names: List<u8> = [],
  name_starts: NarrowList = NarrowList(1, 0),
  pub readonly skylines: Skylines = Skylines(),
}
  claim @entries.size == @places.size == @margins.size == @bandwidths.size == @name_starts.size - 1
  claim every entry in @entries { @least_bandwidth is some(least) and least <= entry.bandwidth }
  claim @names.size == @name_starts.items[@entries.size]
  claim @marks.size == @entries.size
  claim every at, entry in @entries { @marks[at] == entry.is_marked }
  claim every at, entry in @entries { stands_for(@places[at], @unpacked_places, entry.place) }
  claim every at, entry in @entries {
    @margins[at] == entry.margin and @bandwidths.items[at] == entry.bandwidth
  }
  claim every at, entry in @entries {
    has_name(@names, @name_starts.items[at], @name_starts.items[at + 1], entry.name)
  }

pub fn Sites.new() -> Sites {
  claim result.entries.size == 0

  Sites {}
}

// Makes room for this many batches like one.
pub fn Sites.reserve(edit self, batch: SiteBatch, times: Size) {
  claim identical(@entries, old @entries)

  count = batch.places.size * times
  @places.reserve(count)
  @margins.reserve(count)
  @marks.reserve(count)
  @bandwidths.reserve(count, largest: batch.bandwidths.max() else 0)
  @names.reserve(batch.names.size * times)
  @name_starts.reserve(count, largest: batch.names.size * times)
}

// Returns a place as it's kept once there are `earlier` unpacked places ahead of its batch's.
inline fn renumbered(take units: PackedPlace, earlier: Size) -> PackedPlace {
  if units[5] == not_packed { units[0] += i32(earlier) }
  units
}

// Call `set_skyline` after the last batch.
pub fn Sites.append(edit self, batch: SiteBatch) {
  claim identical(@entries, old @entries + batch.entries)

  if batch.unpacked_places.is_empty() {
    @places.extend(batch.places)
  } else {
    earlier = @unpacked_places.size
    @places.extend(batch.places.map(units => renumbered(units, earlier)))
    @unpacked_places.extend(batch.unpacked_places)
  }

  @margins.extend(batch.margins)
  @marks.extend(batch.marks)
  @bandwidths.extend(batch.bandwidths)
  if batch.bandwidths.min() is some(least) {
    @least_bandwidth = min(least, @least_bandwidth else least)
  }

  @name_starts.extend(batch.name_ends, base: @names.size)
  @names.extend(batch.names)
  @entries = proof_only(@entries + batch.entries)
}

pub fn Sites.set_skyline(edit self, take skyline: SkylineBuilder) {
  require skyline.site_count == @count()
  claim identical(@entries, old @entries) and @has_skylines()
  claim every site in 0..@count() { @packed_obstacles(site) == (old skyline).of_site(site) }

  @skylines = skyline.finish()
}

pub inline fn Sites.count(self) -> Size { @places.size }
pub inline fn Sites.has_skylines(self) -> Bool { @skylines.site_count() == @count() }

// It's UTF-8.
pub inline fn Sites.name(self, site: Size) -> [u8] {
  claim result == @entries[site].name

  @names[@name_starts.get(site)..@name_starts.get(site + 1)]
}

pub inline fn Sites.place(self, site: Size) -> Place {
  claim identical(result, @entries[site].place)

  units = @places[site]
  if units[5] == not_packed { @unpacked_places[units[0]] } else { unpacked(units) }
}

pub inline fn Sites.margin(self, site: Size) -> Decibels {
  claim result.units == @entries[site].margin

  Decibels.units(@margins[site])
}

pub inline fn Sites.bandwidth(self, site: Size) -> Int {
  claim result >= 0 and result == @entries[site].bandwidth

  @bandwidths.get(site)
}

// Whether it can't be visited.
pub inline fn Sites.is_marked(self, site: Size) -> Bool {
  claim result == @entries[site].is_marked

  @marks[site]
}

pub inline fn Sites.packed_obstacles(self, site: Size) -> [PackedObstacle] {
  @skylines.of_site(site)
}

pub fn Sites.obstacles_of(self, site: Size) -> List<Obstacle> {
  @packed_obstacles(site).map(obstacle => obstacle.unpacked())
}

// Does the same with a list that's used again and again.
pub inline fn Sites.get_obstacles(self, site: Size, edit obstacles: List<Obstacle>) {
  claim obstacles == @obstacles_of(site)

  obstacles.clear()
  for obstacle in @packed_obstacles(site) { obstacles.push(obstacle.unpacked()) }
}

// A Scenario with its sites packed, and what installed.csv says if there is one.
pub data Network {
  sites: Sites,
  satellites: List<Satellite>,
  dishes: List<Dish>,
  installed: Installed? = none,
}

pub inline fn Network.equipment_of(self, site: Size) -> Equipment? {
  if @installed is some(installed) { installed[site] } else { none }
}

pub fn Network.new(scenario: Scenario) -> Network {
  claim identical(result.satellites, scenario.satellites)
    and identical(result.dishes, scenario.dishes)

  // Packing keeps every site, and all that was read about it.
  claim result.sites.count() == scenario.sites.size
  claim every at, site in scenario.sites {
    result.sites.name(at) == site.name.bytes and identical(result.sites.place(at), site.place())
  }

  claim every at, site in scenario.sites {
    result.sites.margin(at) == site.margin_db and result.sites.bandwidth(at) == site.bandwidth
  }

  claim every at, site in scenario.sites { result.sites.obstacles_of(at) == site.obstacles }
  claim every at, site in scenario.sites { result.sites.is_marked(at) == (site.can_visit == :no) }

  var batch = SiteBatch {}, skyline = SkylineBuilder(scenario.sites.size)
  for at, site in scenario.sites {
    invariant batch.entries.size == at and skyline.site_count == scenario.sites.size
    invariant every done in 0..at {
      identical(batch.entries[done], entry_of(scenario.sites[done]))
    }

    invariant every done in 0..at {
      skyline.of_site(done).map(obstacle => obstacle.unpacked()) == scenario.sites[done].obstacles
    }

    invariant every later in at..scenario.sites.size { skyline.of_site(later).size == 0 }

    batch.push_site(site)
    skyline.add_to_site(u32(at), site.obstacles.map(obstacle => PackedObstacle(obstacle)))
  }

  var sites = Sites()
  sites.append(batch)
  sites.set_skyline(skyline)
  Network { sites, satellites: scenario.satellites, dishes: scenario.dishes }
}
