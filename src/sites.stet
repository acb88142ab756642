// All the sites, packed into a few lists. One takes about 70 bytes here, with its name and skyline.
import ./narrow { NarrowList }
import ./skylines { PackedObstacle, SkylineBuilder, Skylines }
import ./scenario { Decibels, Dish, Obstacle, Place, Satellite, Scenario, Site }

// A Place in fixed point, with as many decimal places as `place_digits` gives each field.
pub type PackedPlace = [i32; 6]

pub const place_digits = [7, 7, 5, 6, 7, 7]
const place_scales = [1e7, 1e7, 1e5, 1e6, 1e7, 1e7]

// No real availability is negative, so this marks a place that's kept in full, somewhere else.
const not_packed = -1

inline fn unpacked(packed: PackedPlace) -> Place {
  Place {
    latitude: F64(packed[0]) / place_scales[0],
    longitude: F64(packed[1]) / place_scales[1],
    altitude_m: F64(packed[2]) / place_scales[2],
    rain_mm_h: F64(packed[3]) / place_scales[3],
    rain_height_km: F64(packed[4]) / place_scales[4],
    availability_percent: F64(packed[5]) / place_scales[5],
  }
}

// Returns none if packing would lose anything, even the sign of a zero.
fn packed(place: Place) -> PackedPlace? {
  Place { latitude, longitude, altitude_m, rain_mm_h, rain_height_km, availability_percent } = place
  var units = [i32(0); 6]
  for i, number in [
    latitude,
    longitude,
    altitude_m,
    rain_mm_h,
    rain_height_km,
    availability_percent,
  ] {
    units[i] = i32(try (number * place_scales[i]).round().to_int(i32.min_value(), i32.max_value()))
    if (F64(units[i]) / place_scales[i]).bits() != number.bits() { return none }
  }

  units
}

// A run of sites that's being collected, without their skylines.
pub data SiteBatch {
  places: List<PackedPlace> = [],
  unpacked_places: List<(Size, Place)> = [],  // By position, for those that can't be packed.
  margins: List<u16> = [],                    // In hundredths of a dB.
  bandwidths: List<Int> = [],
  names: List<u8> = [],
  name_ends: List<Int> = [],
}

pub fn SiteBatch.with_room(count: Size, name_bytes: Size) -> SiteBatch {
  var batch = SiteBatch {}
  batch.places.reserve(count)
  batch.margins.reserve(count)
  batch.bandwidths.reserve(count)
  batch.names.reserve(name_bytes)
  batch.name_ends.reserve(count)
  batch
}

pub inline fn SiteBatch.push_packed(
  edit self,
  name: [u8],
  place: PackedPlace,
  margin: u16,
  bandwidth: Int,
) {
  @places.push(place)
  @margins.push(margin)
  @bandwidths.push(bandwidth)
  @names.extend(name)
  @name_ends.push(@names.size)
}

pub fn SiteBatch.push(edit self, name: [u8], place: Place, margin: u16, bandwidth: Int) {
  units = packed(place)
  if units is none { @unpacked_places.push((@places.size, place)) }
  @push_packed(name, units else [not_packed; 6], margin, bandwidth)
}

pub fn SiteBatch.push_site(edit self, site: Site) {
  @push(site.name, site.place(), u16(site.margin_db.units), site.bandwidth)
}

// A site's name runs from its own start to the next site's.
pub type Sites {
  places: List<PackedPlace> = [],
  unpacked_places: List<Place> = [],  // A place that's `not_packed` starts with its position here.
  margins: List<u16> = [],
  bandwidths: NarrowList = NarrowList(0, 0),
  pub readonly least_bandwidth: Int? = none,
  names: List<u8> = [],
  name_starts: NarrowList = NarrowList(1, 0),
  pub readonly skylines: Skylines = Skylines(),
}

pub fn Sites.new() -> Sites { Sites {} }

// Makes room for this many batches like one.
pub fn Sites.reserve(edit self, batch: SiteBatch, times: Size) {
  count = batch.places.size * times
  @places.reserve(count)
  @margins.reserve(count)
  @bandwidths.reserve(count, largest: batch.bandwidths.max() else 0)
  @names.reserve(batch.names.size * times)
  @name_starts.reserve(count, largest: batch.names.size * times)
}

// Call `set_skyline` after the last batch.
pub fn Sites.append(edit self, batch: SiteBatch) {
  first = @places.size
  @places.extend(batch.places)
  for (at, place) in batch.unpacked_places {
    @places[first + at][0] = i32.wrap(u32(@unpacked_places.size))
    @unpacked_places.push(place)
  }

  @margins.extend(batch.margins)
  @bandwidths.extend(batch.bandwidths)
  if batch.bandwidths.min() is some(least) {
    @least_bandwidth = min(least, @least_bandwidth else least)
  }

  @name_starts.extend(batch.name_ends, base: @names.size)
  @names.extend(batch.names)
}

pub fn Sites.set_skyline(edit self, take skyline: SkylineBuilder) { @skylines = skyline.finish() }

pub inline fn Sites.count(self) -> Size { @places.size }

// It's UTF-8.
pub inline fn Sites.name(self, site: Size) -> [u8] {
  @names[@name_starts.get(site)..@name_starts.get(site + 1)]
}

pub inline fn Sites.place(self, site: Size) -> Place {
  units = @places[site]
  if units[5] == not_packed { @unpacked_places[u32.wrap(units[0])] } else { unpacked(units) }
}

pub inline fn Sites.margin(self, site: Size) -> Decibels { Decibels.units(@margins[site]) }

pub inline fn Sites.bandwidth(self, site: Size) -> Int {
  claim result >= 0

  @bandwidths.get(site)
}

pub inline fn Sites.packed_obstacles(self, site: Size) -> [PackedObstacle] {
  @skylines.of_site(site)
}

pub fn Sites.obstacles_of(self, site: Size) -> List<Obstacle> {
  @packed_obstacles(site).map(obstacle => obstacle.unpacked())
}

// Does the same with a list that's used again and again.
pub inline fn Sites.get_obstacles(self, site: Size, edit obstacles: List<Obstacle>) {
  obstacles.clear()
  for obstacle in @packed_obstacles(site) { obstacles.push(obstacle.unpacked()) }
}

// A Scenario with its sites packed.
pub data Network { sites: Sites, satellites: List<Satellite>, dishes: List<Dish> }

pub fn Network.new(scenario: Scenario) -> Network {
  var batch = SiteBatch {}, obstacles = List<PackedObstacle>(), owners = List<u32>()
  for at, site in scenario.sites {
    batch.push_site(site)
    for obstacle in site.obstacles {
      obstacles.push(PackedObstacle(obstacle))
      owners.push(u32(at))
    }
  }

  var sites = Sites()
  sites.append(batch)
  var skyline = SkylineBuilder(sites.count())
  skyline.add(obstacles, owners)
  sites.set_skyline(skyline)
  Network { sites, satellites: scenario.satellites, dishes: scenario.dishes }
}
