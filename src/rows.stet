// Turns the cells of sites.csv and skyline.csv into packed sites and obstacles. Each function
// returns none for a row that input.stet might refuse.
import csv
import ./cells { Cells, Scale, spaces, unusual }
import ./input
import ./names { NameIndex }
import ./skylines { PackedObstacle }
import ./scenario {
  Altitude, Availability, Azimuth, Bandwidth, CanVisit, Decibels, Degrees, Latitude, Longitude,
  Margin, Name, Obstacle, RainHeight, RainRate, Site, SkylineHeight,
}
import ./sites { SiteBatch, Sites, place_digits }

// The ranges of scenario.stet, for a Site's numbers in order.
const site_scales = [
  Scale { places: place_digits[0], low: -900_000_000, high: 900_000_000 },
  Scale { places: place_digits[1], low: -1_800_000_000, high: 1_800_000_000 },
  Scale { places: place_digits[2], low: -50_000_000, high: 900_000_000 },
  Scale { places: place_digits[3], low: 0, high: 1_000_000_000 },
  Scale { places: place_digits[4], low: 0, high: 200_000_000 },
  Scale { places: place_digits[5], low: 950_000_000, high: 999_990_000 },
  Scale { places: 2, low: 0, high: 10_000 },
  Scale { places: 0, low: 1, high: i32.max_value() },
]

const azimuth_scale = Scale { places: 2, low: 0, high: 36_000 }
const height_scale = Scale { places: 2, low: 0, high: 9000 }

// Where a name is in the cells' bytes, without the spaces around it.
data NameCell { start: Size, end: Size, hash: u32 }

inline fn name_in(cells: Cells, row: Size, column: Size) -> NameCell? {
  (start, end) = cells.bounds(row, column)
  (hash, is_ascii) = names.hash_ascii(cells.bytes, start, end)
  is_plain = is_ascii & (end > start) & (cells.bytes[start] > ' ') & (cells.bytes[end - 1] > ' ')
  if is_plain { NameCell { start, end, hash } } else { unusual_name_in(cells, row, column) }
}

fn unusual_name_in(cells: Cells, row: Size, column: Size) -> NameCell? {
  name = try Name.of(cells.text(row, column))
  start = cells.bytes.skip(cells.bounds(row, column).0, spaces)
  NameCell { start, end: start + name.size, hash: names.hash(name) }
}

// In a CSV file, a Decimal can't have an exponent.
fn decimal<D: Decimal>(text: Str) -> D? {
  if text.has('e') or text.has('E') { none } else { D.read(text) }
}

// Where `can_visit` is among a Site's fields. `columns` stops short of it if the file has none.
const can_visit_field =
  csv.column_names<Site>().find(input.optional_column) else panic("a Site has it")

inline fn can_visit_in(cells: Cells, row: Size, columns: [Size]) -> CanVisit? {
  (start, end) = cells.bounds(row, columns.get(can_visit_field) else return :yes)
  scenario.can_visit_in(cells.bytes[start..end].trim_chars(spaces))
}

fn unusual_site_in(cells: Cells, row: Size, columns: [Size]) -> Site? {
  texts = columns.map(column => cells.text(row, column))
  Site {
    name: try Name.of(texts[0]),
    latitude: try Latitude.of(try texts[1].to_float()),
    longitude: try Longitude.of(try texts[2].to_float()),
    altitude_m: try Altitude.of(try texts[3].to_float()),
    rain_mm_h: try RainRate.of(try texts[4].to_float()),
    rain_height_km: try RainHeight.of(try texts[5].to_float()),
    availability_percent: try Availability.of(try texts[6].to_float()),
    margin_db: try Margin.of(try decimal<Decibels>(texts[7])),
    bandwidth: try Bandwidth.of(try texts[8].to_int()),
    can_visit: try can_visit_in(cells, row, columns),
  }
}

// `columns` has the position of each of a Site's fields. It also returns each name's hash.
pub simd fn sites_in(cells: Cells, columns: [Size]) -> (SiteBatch, List<u32>)? {
  numbers = List.filled_by(8, i => cells.numbers(columns[i + 1], site_scales[i]))
  var batch = SiteBatch.with_room(cells.row_count, cells.bytes.size)
  var hashes = List.filled(cells.row_count, u32(0))
  for row, edit hash in hashes {
    name = try name_in(cells, row, columns[0])
    hash = name.hash

    var values = [i32(0); 8], least = i32(0)
    for i in 0..8 {
      values[i] = numbers[i][row]
      least = min(least, values[i])
    }

    if least == unusual {
      batch.push_site(try unusual_site_in(cells, row, columns))
    } else {
      place = [values[0], values[1], values[2], values[3], values[4], values[5]]
      (margin, is_marked) = (u16(values[6]), (try can_visit_in(cells, row, columns)) == :no)
      batch.push_packed(cells.bytes[name.start..name.end], place, margin, values[7], is_marked)
    }
  }

  (batch, hashes)
}

fn unusual_obstacle_in(cells: Cells, row: Size, columns: [Size]) -> PackedObstacle? {
  PackedObstacle(Obstacle {
    from_azimuth: try Azimuth.of(try decimal<Degrees>(cells.text(row, columns[1]))),
    to_azimuth: try Azimuth.of(try decimal<Degrees>(cells.text(row, columns[2]))),
    elevation: try SkylineHeight.of(try decimal<Degrees>(cells.text(row, columns[3]))),
  })
}

// The index is asked this many rows after it's told what's coming, which hides the wait for memory.
const look_ahead = 16

// `columns` has the position of each of a SkylineRow's fields. It also returns each obstacle's
// site.
pub simd fn obstacles_in(
  cells: Cells,
  columns: [Size],
  sites: Sites,
  index: NameIndex,
) -> (List<PackedObstacle>, List<u32>)? {
  (from, to) = (cells.numbers(columns[1], azimuth_scale), cells.numbers(columns[2], azimuth_scale))
  top = cells.numbers(columns[3], height_scale)
  var obstacles = List<PackedObstacle>(), owners = List.filled(cells.row_count, u32(0))
  obstacles.reserve(cells.row_count)
  for row in 0..cells.row_count {
    obstacles.push(
      if min(min(from[row], to[row]), top[row]) == unusual {
        try unusual_obstacle_in(cells, row, columns)
      } else {
        PackedObstacle {
          from_azimuth: u16(from[row]),
          to_azimuth: u16(to[row]),
          elevation: u16(top[row]),
        }
      }
    )
  }

  var coming = [NameCell { start: 0, end: 0, hash: 0 }; look_ahead]
  for row in 0..cells.row_count + look_ahead {
    edit name = coming[row % look_ahead]
    if row >= look_ahead {
      owners[row - look_ahead] = try index.find(sites, cells.bytes[name.start..name.end], name.hash)
    }

    if row < cells.row_count {
      name = try name_in(cells, row, columns[0])
      index.prefetch(name.hash)
    }
  }

  (obstacles, owners)
}
