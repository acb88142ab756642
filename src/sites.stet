// All the sites, packed into a few lists. One takes about 70 bytes here, with its name and skyline.
import ./narrow { NarrowList }
import ./scenario { Decibels, Degrees, Dish, Obstacle, Place, Satellite, Scenario, Site }

// A Place in fixed point, with as many decimal places as `place_digits` gives each field.
pub type PackedPlace = [i32; 6]

pub const place_digits = [7, 7, 5, 6, 7, 7]
const place_scales = [1e7, 1e7, 1e5, 1e6, 1e7, 1e7]

// No real availability is negative, so this marks a place that's kept in full, somewhere else.
const not_packed = -1

inline fn unpacked(packed: PackedPlace) -> Place {
  Place {
    latitude: F64(packed[0]) / place_scales[0],
    longitude: F64(packed[1]) / place_scales[1],
    altitude_m: F64(packed[2]) / place_scales[2],
    rain_mm_h: F64(packed[3]) / place_scales[3],
    rain_height_km: F64(packed[4]) / place_scales[4],
    availability_percent: F64(packed[5]) / place_scales[5],
  }
}

// Returns none if packing would lose anything, even the sign of a zero.
fn packed(place: Place) -> PackedPlace? {
  Place { latitude, longitude, altitude_m, rain_mm_h, rain_height_km, availability_percent } = place
  var units = [i32(0); 6]
  for i, number in [
    latitude,
    longitude,
    altitude_m,
    rain_mm_h,
    rain_height_km,
    availability_percent,
  ] {
    units[i] = i32(try (number * place_scales[i]).round().to_int(i32.min_value(), i32.max_value()))
    if (F64(units[i]) / place_scales[i]).bits() != number.bits() { return none }
  }

  units
}

// An Obstacle in hundredths of a degree.
pub data PackedObstacle { from_azimuth: u16, to_azimuth: u16, elevation: u16 }

pub fn PackedObstacle.new(obstacle: Obstacle) -> PackedObstacle {
  PackedObstacle {
    from_azimuth: u16(obstacle.from_azimuth.units),
    to_azimuth: u16(obstacle.to_azimuth.units),
    elevation: u16(obstacle.elevation.units),
  }
}

inline fn PackedObstacle.unpacked(self) -> Obstacle {
  Obstacle {
    from_azimuth: Degrees.units(@from_azimuth),
    to_azimuth: Degrees.units(@to_azimuth),
    elevation: Degrees.units(@elevation),
  }
}

// A run of sites that's being collected, without their skylines.
pub data SiteBatch {
  places: List<PackedPlace> = [],
  unpacked_places: List<(Size, Place)> = [],  // By position, for those that can't be packed.
  margins: List<u16> = [],                    // In hundredths of a dB.
  bandwidths: List<Int> = [],
  names: List<u8> = [],
  name_ends: List<Int> = [],
}

pub fn SiteBatch.with_room(count: Size, name_bytes: Size) -> SiteBatch {
  var batch = SiteBatch {}
  batch.places.reserve(count)
  batch.margins.reserve(count)
  batch.bandwidths.reserve(count)
  batch.names.reserve(name_bytes)
  batch.name_ends.reserve(count)
  batch
}

pub inline fn SiteBatch.push_packed(
  edit self,
  name: [u8],
  place: PackedPlace,
  margin: u16,
  bandwidth: Int,
) {
  @places.push(place)
  @margins.push(margin)
  @bandwidths.push(bandwidth)
  @names.extend(name)
  @name_ends.push(@names.size)
}

pub fn SiteBatch.push(edit self, name: [u8], place: Place, margin: u16, bandwidth: Int) {
  units = packed(place)
  if units is none { @unpacked_places.push((@places.size, place)) }
  @push_packed(name, units else [not_packed; 6], margin, bandwidth)
}

pub fn SiteBatch.push_site(edit self, site: Site) {
  @push(site.name, site.place(), u16(site.margin_db.units), site.bandwidth)
}

// A site's name and its obstacles each run from its own start to the next site's.
pub type Sites {
  places: List<PackedPlace> = [],
  unpacked_places: List<Place> = [],  // A place that's `not_packed` starts with its position here.
  margins: List<u16> = [],
  bandwidths: NarrowList = NarrowList(0, 0),
  pub readonly least_bandwidth: Int? = none,
  names: List<u8> = [],
  name_starts: NarrowList = NarrowList(1, 0),
  obstacles: List<PackedObstacle> = [],
  obstacle_starts: NarrowList = NarrowList(0, 0),
}

pub fn Sites.new() -> Sites { Sites {} }

// Makes room for this many batches like one.
pub fn Sites.reserve(edit self, batch: SiteBatch, times: Size) {
  count = batch.places.size * times
  @places.reserve(count)
  @margins.reserve(count)
  @bandwidths.reserve(count, largest: batch.bandwidths.max() else 0)
  @names.reserve(batch.names.size * times)
  @name_starts.reserve(count, largest: batch.names.size * times)
}

// Call `set_skyline` after the last batch.
pub fn Sites.append(edit self, batch: SiteBatch) {
  first = @places.size
  @places.extend(batch.places)
  for (at, place) in batch.unpacked_places {
    @places[first + at][0] = i32.wrap(u32(@unpacked_places.size))
    @unpacked_places.push(place)
  }

  @margins.extend(batch.margins)
  @bandwidths.extend(batch.bandwidths)
  if batch.bandwidths.min() is some(least) {
    @least_bandwidth = min(least, @least_bandwidth else least)
  }

  @name_starts.extend(batch.name_ends, base: @names.size)
  @names.extend(batch.names)
}

// Collects obstacles by site. That's quickest if they come in the order of the sites.
pub type SkylineBuilder {
  site_count: Size,

  // Those that came in order, and where they start for each site up to the last that has any.
  obstacles: List<PackedObstacle> = [],
  starts: NarrowList = NarrowList(0, 0),

  // The rest, from the first batch that was out of order.
  strays: List<PackedObstacle> = [],
  stray_owners: List<u32> = [],
}

pub fn SkylineBuilder.new(site_count: Size) -> SkylineBuilder { SkylineBuilder { site_count } }

pub fn SkylineBuilder.is_empty(self) -> Bool { @obstacles.is_empty() and @strays.is_empty() }

pub fn SkylineBuilder.reserve(edit self, obstacle_count: Size) {
  @obstacles.reserve(obstacle_count)
  @starts.reserve(@site_count + 1, largest: obstacle_count)
}

// `owners` has the site of each obstacle.
pub fn SkylineBuilder.add(edit self, obstacles: [PackedObstacle], owners: [u32]) {
  require owners.size == obstacles.size

  if owners.is_empty() { return }
  if not @strays.is_empty() or owners[0] < @starts.size - 1 or not owners.is_sorted() {
    @strays.extend(obstacles)
    return @stray_owners.extend(owners)
  }

  // Item n is for the nth site that has no start yet, which is where the site before it ends.
  var starts = List.filled(Int(owners[owners.size - 1]) + 2 - @starts.size, 0)
  for i, owner in owners { starts[Int(owner) + 1 - @starts.size] = i + 1 }
  var furthest = 0
  for edit start in starts {
    furthest = max(furthest, start)
    start = furthest
  }

  @starts.extend(starts[..starts.size - 1], base: @obstacles.size)
  @obstacles.extend(obstacles)
}

// Puts each stray after its site's other obstacles, by a counting sort.
fn SkylineBuilder.merge_strays(edit self) {
  var next = List.filled(@site_count + 1, 0)
  for owner in @stray_owners { next[Int(owner) + 1] += 1 }

  var merged = List.filled(@obstacles.size + @strays.size, @strays[0]), strays_before = 0
  var starts = NarrowList(@site_count + 1, merged.size)
  for site in 0..@site_count {
    (start, end) = (@starts.get(site), @starts.get(site + 1))
    merged[start + strays_before..end + strays_before].copy_from(@obstacles[start..end])
    next[site] = end + strays_before
    strays_before += next[site + 1]
    starts.set(site + 1, end + strays_before)
  }

  for i, owner in @stray_owners {
    merged[next[owner]] = @strays[i]
    next[owner] += 1
  }

  (@obstacles, @starts) = (merged, starts)
}

pub fn Sites.set_skyline(edit self, take skyline: SkylineBuilder) {
  skyline.starts.extend(List.filled(@count() + 1 - skyline.starts.size, skyline.obstacles.size))
  if not skyline.strays.is_empty() { skyline.merge_strays() }
  @obstacles = take skyline.obstacles
  @obstacle_starts = take skyline.starts
}

pub inline fn Sites.count(self) -> Size { @places.size }

// It's UTF-8.
pub inline fn Sites.name(self, site: Size) -> [u8] {
  @names[@name_starts.get(site)..@name_starts.get(site + 1)]
}

pub inline fn Sites.place(self, site: Size) -> Place {
  units = @places[site]
  if units[5] == not_packed { @unpacked_places[u32.wrap(units[0])] } else { unpacked(units) }
}

pub inline fn Sites.margin(self, site: Size) -> Decibels { Decibels.units(@margins[site]) }

pub inline fn Sites.bandwidth(self, site: Size) -> Int {
  claim result >= 0

  @bandwidths.get(site)
}

pub inline fn Sites.packed_obstacles(self, site: Size) -> [PackedObstacle] {
  @obstacles[@obstacle_starts.get(site)..@obstacle_starts.get(site + 1)]
}

pub fn Sites.obstacles_of(self, site: Size) -> List<Obstacle> {
  @packed_obstacles(site).map(obstacle => obstacle.unpacked())
}

// Does the same with a list that's used again and again.
pub inline fn Sites.get_obstacles(self, site: Size, edit obstacles: List<Obstacle>) {
  obstacles.clear()
  for obstacle in @packed_obstacles(site) { obstacles.push(obstacle.unpacked()) }
}

// A Scenario with its sites packed.
pub data Network { sites: Sites, satellites: List<Satellite>, dishes: List<Dish> }

pub fn Network.new(scenario: Scenario) -> Network {
  var batch = SiteBatch {}, obstacles = List<PackedObstacle>(), owners = List<u32>()
  for at, site in scenario.sites {
    batch.push_site(site)
    for obstacle in site.obstacles {
      obstacles.push(PackedObstacle(obstacle))
      owners.push(u32(at))
    }
  }

  var sites = Sites()
  sites.append(batch)
  var skyline = SkylineBuilder(sites.count())
  skyline.add(obstacles, owners)
  sites.set_skyline(skyline)
  Network { sites, satellites: scenario.satellites, dishes: scenario.dishes }
}
