// Reads the two large files on every core, a piece at a time, straight into the packed lists.
//
// It gives up on anything that's wrong or in doubt. input.stet then reads the files in its plain
// way, and either accepts them or says what's wrong.
import cores
import csv
import io
import ./cells { Cells, padding }
import ./input { Sheet }
import ./names { NameIndex }
import ./skylines { SkylineBuilder }
import ./rows
import ./scenario { Dish, Satellite, Site }
import ./sites { Network, Sites }

type GaveUp {}

// An open file, and where the wanted columns are in it.
type Table { file: io.File, rows_start: Size, size: Size, column_count: Size, columns: List<Size> }

// Returns the bytes from `at` through the first LF that's at least `least` bytes on, with padding
// around them, and where they end. A file is taken to end in LF.
fn read_lines(file: io.File, at: Size, least: Size) -> (List<u8>, Size) {
  var wanted = least + 256
  loop {
    var bytes = List.filled(wanted + 2 * padding, u8(0))
    count = file.read_at(at, edit bytes[padding..padding + wanted])
    end = padding + count
    if bytes[padding + min(least, count)..end].find('\n') is some(offset) {
      return (bytes, padding + least + offset + 1)
    }

    if count < wanted {
      has_ending = bytes[end - 1] == '\n'
      bytes[end] = '\n'

      // A CR is an error unless the file has an LF after it.
      if bytes[end - 1] == '\r' { fail GaveUp {} }
      return (bytes, end + Int(not has_ending))
    }

    wanted *= 2
  }
}

fn Table.open(path: Path, names: [Text]) -> Table {
  file = io.open(path)
  size = file.size()
  (bytes, end) = read_lines(file, 0, 0)
  header = input.open_rows(bytes[padding..end].utf8() else fail GaveUp {}).names
  columns = input.find_columns(header, names)
  Table { file, rows_start: end - padding, size, column_count: header.size, columns }
}

fn Table.piece_starts(self, piece_size: Size) -> List<Size> {
  List.filled_by(
    max(@size - @rows_start, 0).ceil_div(piece_size),
    n => @rows_start + n * piece_size,
  )
}

// Returns the rows that start in a piece. If a quoted cell has a line break where two pieces meet,
// the first of them is invalid.
fn Table.read_piece(self, start: Size, piece_size: Size) -> Cells {
  (bytes, end) = read_lines(@file, start - 1, piece_size)
  first = padding + bytes[padding..end].find_or_end('\n') + 1
  Cells.split(bytes, min(first, end), end, @column_count) else fail GaveUp {}
}

fn read_sites(table: Table, piece_size: Size) -> (Sites, List<u32>) {
  starts = table.piece_starts(piece_size)
  cores.fold(
    starts,
    :in_order,
    (Sites(), List<u32>()),
    start => rows.sites_in(table.read_piece(start, piece_size), table.columns) else fail GaveUp {},
    (edit all, take piece) => {
      if all.1.is_empty() {
        // The first piece shows about how large the rest will be.
        all.0.reserve(piece.0, times: starts.size * 5 / 4)
        all.1.reserve(piece.1.size * starts.size * 5 / 4)
      }

      all.0.append(piece.0)
      all.1.extend(piece.1)
    },
  )
}

fn read_skyline(table: Table, piece_size: Size, sites: Sites, index: NameIndex) -> SkylineBuilder {
  starts = table.piece_starts(piece_size)
  cores.fold(
    starts,
    :in_order,
    SkylineBuilder(sites.count()),
    start => {
      piece = table.read_piece(start, piece_size)
      rows.obstacles_in(piece, table.columns, sites, index) else fail GaveUp {}
    },
    (edit all, take piece) => {
      if all.is_empty() { all.reserve(piece.0.size * starts.size * 5 / 4) }
      all.add(piece.0, piece.1)
    },
  )
}

fn read_small<T: csv.Csv + Owned + Copy>(
  folder: Path,
  sheet: Sheet,
  name_of: fn(T) -> Text,
) -> List<T> {
  input.parse_alone<T>(sheet, io.read_text(sheet.path_in(folder)), name_of)
}

fn read_all(folder: Path, piece_size: Size) -> Network {
  // A pipe couldn't be read a second time.
  for sheet in Sheet.all {
    if sheet != :installed and io.stat(sheet.path_in(folder))?.kind != :file { fail GaveUp {} }
  }

  site_table = Table.open(Sheet.sites.path_in(folder), csv.column_names<Site>())
  skyline_table = Table.open(Sheet.skyline.path_in(folder), csv.column_names<input.SkylineRow>())
  var (sites, hashes) = site_table.file.fail_if_changed(() => read_sites(site_table, piece_size))
  index = NameIndex(sites, hashes) else fail GaveUp {}
  skyline =
    skyline_table.file.fail_if_changed(() => read_skyline(skyline_table, piece_size, sites, index))
  if site_table.file.size() != site_table.size or skyline_table.file.size() != skyline_table.size {
    fail GaveUp {}
  }

  sites.set_skyline(skyline)
  Network {
    sites,
    satellites: read_small<Satellite>(folder, :satellites, satellite => satellite.name),
    dishes: read_small<Dish>(folder, :dishes, dish => dish.name),
  }
}

// Returns the same network as `input.parse` would, or none.
pub fn read(folder: Path, piece_size: Size = 128 << 10) -> Network? {
  read_all(folder, piece_size) catch _ { none }
}
