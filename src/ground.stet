// What the estimates need to know about a batch of sites, as a column for each term.
import cpu/simd512
import ./skylines { PackedObstacle }
import ./pointing { Position }
import ./rain { Climate }
import ./rough
import ./scenario { Place }
import ./signal
import ./sites { Sites }

pub const batch_size = 128
pub type Column = [F32; batch_size]
pub const blank: Column = [0.0; batch_size]

pub const ln_2 = 2.0.ln()

// The skylines are kept in blocks of sites, so a site with many obstacles slows only its own block.
pub const block_size = 16
pub const block_count = batch_size / block_size
pub type Block = [F32; block_size]

// One obstacle for each site of a block, in hundredths of a degree. Each is half a hundredth larger
// all round, which stands for rounding the angles that it's compared with.
pub data Walls { middle: Block, reach: Block, top: Block }

const no_walls = Walls {
  middle: [0.0; block_size],
  reach: [0.0; block_size],
  top: [0.0; block_size],
}

pub data Ground {
  sin_latitude: Column = blank,
  cos_latitude: Column = blank,
  sin_longitude: Column = blank,
  cos_longitude: Column = blank,
  from_axis_km: Column = blank,
  from_equator_km: Column = blank,

  log2_rain_rate: Column = blank,
  rain_depth_km: Column = blank,
  into_tropics: Column = blank,

  // Step 10 of the rain model makes the loss's logarithm a sum of the reference loss's logarithm
  // times `outage_slope`, `outage_offset`, and beta times the sine times `outage_beta`.
  outage_slope: Column = blank,
  outage_offset: Column = blank,
  outage_beta: Column = blank,

  margin: Column = blank,        // In hundredths of a dB.
  margin_share: Column = blank,  // The share of the signal that's left once that's set aside.
  highest_wall: Column = blank,
  walls: List<Walls> = [],
  wall_starts: [Size; block_count + 1] = [0; block_count + 1],  // By block.
}

// A short batch is filled out with places at the North Pole, which can't see any satellite.
pub fn Ground.new(sites: Sites, batch: [u32]) -> Ground {
  require batch.size <= batch_size

  var ground = Ground {}, places = PlaceColumns {}
  for i, site in batch {
    places.set(i, sites.place(site))
    ground.margin[i] = F32(sites.margin(site).units)
  }

  ground.set_places(places)
  for block in 0..block_count {
    for k, site in batch[min(block * block_size, batch.size)..].first_items(block_size) {
      ground.add_walls(block, k, sites.packed_obstacles(site))
    }

    ground.wall_starts[block + 1] = ground.walls.size
  }

  ground
}

data PlaceColumns {
  latitude: [F64; batch_size] = [90.0; batch_size],
  longitude: [F64; batch_size] = [0.0; batch_size],
  altitude_m: [F64; batch_size] = [0.0; batch_size],
  rain_mm_h: [F64; batch_size] = [1.0; batch_size],
  rain_depth_km: [F64; batch_size] = [1.0; batch_size],
  availability_percent: [F64; batch_size] = [99.0; batch_size],
}

inline fn PlaceColumns.set(edit self, i: Size, place: Place) {
  @latitude[i] = place.latitude
  @longitude[i] = place.longitude
  @altitude_m[i] = place.altitude_m
  @rain_mm_h[i] = place.rain_mm_h
  @rain_depth_km[i] = rain.depth_over(place)
  @availability_percent[i] = place.availability_percent
}

simd fn Ground.set_places(edit self, places: PlaceColumns) {
  simd512.enable()
  for i in 0..batch_size {
    position = Position(places.latitude[i], places.longitude[i], places.altitude_m[i])
    @sin_latitude[i] = F32(position.sin_latitude)
    @cos_latitude[i] = F32(position.cos_latitude)
    @sin_longitude[i] = F32(position.sin_longitude)
    @cos_longitude[i] = F32(position.cos_longitude)
    @from_axis_km[i] = F32(position.from_axis_km)
    @from_equator_km[i] = F32(position.from_equator_km)
  }

  for i in 0..batch_size {
    climate = Climate(
      places.latitude[i],
      places.rain_mm_h[i],
      places.rain_depth_km[i],
      places.availability_percent[i],
    )
    @log2_rain_rate[i] = F32(max(climate.ln_rain_rate * (1.0 / ln_2), -1e30))
    @rain_depth_km[i] = F32(climate.rain_depth_km)
    @into_tropics[i] = F32(climate.into_tropics)

    (outage, ln_outage) = (climate.outage_percent, climate.ln_outage_percent)
    rarity = (rain.ln_reference_percent - ln_outage) * (1.0 / ln_2)
    has_beta = (outage < 1.0) & (climate.into_tropics > 0.0)
    @outage_slope[i] = F32(1.0 - 0.045 * ln_2 * rarity)
    @outage_offset[i] = F32((0.655 + 0.033 * ln_outage) * rarity)
    @outage_beta[i] = F32(if has_beta { (outage - 1.0) * rarity } else { 0.0 })
  }

  for i in 0..batch_size {
    @margin_share[i] = rough.exp2(@margin[i] * F32(-0.01 * signal.ln_per_db / ln_2))
  }
}

inline fn Ground.add_walls(edit self, block: Size, k: Size, obstacles: [PackedObstacle]) {
  first = @wall_starts[block]
  if @walls.size < first + obstacles.size { @walls.grow_to(first + obstacles.size, no_walls) }

  var highest: u16 = 0
  for i, obstacle in obstacles {
    (start, end) = (Int(obstacle.from_azimuth), Int(obstacle.to_azimuth))
    width = end - start + 36_000 * Int(start > end)
    twice_middle = 2 * start + width
    edit walls = @walls[first + i]
    walls.middle[k] = F32(twice_middle - 72_000 * Int(twice_middle >= 72_000)) * 0.5
    walls.reach[k] = F32(width + 1) * 0.5
    walls.top[k] = F32(obstacle.elevation) + 0.5
    highest = max(highest, obstacle.elevation)
  }

  @highest_wall[block * block_size + k] = F32(highest)
}
