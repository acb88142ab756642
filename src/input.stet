// Reads the planner's four CSV files into a Scenario, and then any installed.csv.
import csv
import unicode
import ./scenario {
  Azimuth, Dish, Equipment, Installed, Name, Obstacle, Satellite, Scenario, Site, SkylineHeight,
}
import ./sites { Network }

pub table Sheet | file_name: Str {
  sites         | "sites.csv"
  skyline       | "skyline.csv"
  satellites    | "satellites.csv"
  dishes        | "dishes.csv"
  installed     | "installed.csv"
}

pub fn Sheet.path_in(self, folder: Path) -> Path { "{folder}/{@file_name}" }

// The text of each file that every folder has.
pub data Sheets { sites: Text, skyline: Text, satellites: Text, dishes: Text }

pub data Mistake { sheet: Sheet, message: Text }

pub data SkylineRow {
  site: Name,
  from_azimuth: Azimuth,
  to_azimuth: Azimuth,
  elevation: SkylineHeight,
}

pub SkylineRow is csv.Csv

pub data InstalledRow { site: Name, satellite: Name, dish: Name }

pub InstalledRow is csv.Csv

data Row<T> { line: Size, value: T }

data MissingColumn { name: Text }

pub const optional_column = "can_visit"

pub fn open_rows(text: Str) -> csv.Reader {
  var reader = csv.named_reader(text, ',')
  reader.rename_columns(name => name.trim().lower_ascii())
  reader
}

// Returns the position of each of a record's columns. The optional one is the last, if it's there.
pub fn find_columns(header: [Text], names: [Text]) -> List<Size> {
  for name in names {
    if name != optional_column and not header.has(name) { fail MissingColumn { name } }
  }

  names.filter_map(name => header.find(name))
}

fn decode_rows<T: csv.Csv + Owned>(text: Str) -> List<Row<T>> {
  var reader = open_rows(text)

  // A file with no rows needs its header too, so that one that was emptied by accident is noticed.
  _ = find_columns(reader.names, csv.column_names<T>())

  var rows = List<Row<T>>()
  while reader.next() {
    value =
      reader.decode<T>(csv.RecordOptions { trim_cells: true, allow_missing: [optional_column] })
    rows.push(Row { line: reader.line, value })
  }

  rows
}

fn read_rows<T: csv.Csv + Owned>(sheet: Sheet, text: Str) -> List<Row<T>> {
  decode_rows<T>(text) catch e {
    message = match e {
      MissingColumn(column) => "there's no column named {column.name}"
      csv.ParseError(problem) => "{problem}"
      csv.RecordError(problem) => "{problem}"
    }

    fail Mistake { sheet, message }
  }
}

fn repeated(sheet: Sheet, name: Str, first_line: Size, line: Size) -> Mistake {
  Mistake { sheet, message: "\"{name}\" is on line {first_line}, and again on line {line}" }
}

// Returns the position of what a row refers to. Skipping a misspelled name would leave a site with
// a hill or a dish that the plan doesn't know about.
fn look_up(positions: Map<Text, Size>, noun: Str, name: Str, sheet: Sheet, line: Size) -> Size {
  positions.get(unicode.name_key(name))
    else fail Mistake { sheet, message: "no {noun} is named \"{name}\", on line {line}" }
}

// Returns each name's position, up to the first that's a repeat. Names that differ only in case are
// the same name.
fn positions_of(count: Size, name_at: fn(Size) -> Text) -> Map<Text, Size> {
  var positions = Map<Text, Size>()
  for position in 0..count {
    if positions.get_or_insert(unicode.name_key(name_at(position)), position) != position { break }
  }

  positions
}

// Returns each name's position among a file's rows, and fails if one is repeated.
fn index_names<T>(sheet: Sheet, rows: [Row<T>], name_of: fn(T) -> Text) -> Map<Text, Size> {
  positions = positions_of(rows.size, at => name_of(rows[at].value))
  repeat = rows.get(positions.size) else return positions
  name = name_of(repeat.value)
  first = positions.get(unicode.name_key(name)) else panic("it's a repeat")
  fail repeated(sheet, name, rows[first].line, repeat.line)
}

// Reads a file on its own, so it may not be the one that `parse` would report a mistake in first.
pub fn parse_alone<T: csv.Csv + Owned + Copy>(
  sheet: Sheet,
  text: Str,
  name_of: fn(T) -> Text,
) -> List<T> {
  rows = read_rows<T>(sheet, text)
  _ = index_names(sheet, rows, name_of)
  rows.map(row => row.value)
}

pub fn parse(sheets: Sheets) -> Scenario {
  site_rows = read_rows<Site>(:sites, sheets.sites)
  satellite_rows = read_rows<Satellite>(:satellites, sheets.satellites)
  dish_rows = read_rows<Dish>(:dishes, sheets.dishes)
  site_positions = index_names(:sites, site_rows, site => site.name)
  _ = index_names(:satellites, satellite_rows, satellite => satellite.name)
  _ = index_names(:dishes, dish_rows, dish => dish.name)

  var sites = site_rows.map(row => row.value)
  for row in read_rows<SkylineRow>(:skyline, sheets.skyline) {
    SkylineRow { site, from_azimuth, to_azimuth, elevation } = row.value
    position = look_up(site_positions, "site", site, :skyline, row.line)
    sites[position].obstacles.push(Obstacle { from_azimuth, to_azimuth, elevation })
  }

  Scenario {
    sites,
    satellites: satellite_rows.map(row => row.value),
    dishes: dish_rows.map(row => row.value),
  }
}

pub fn parse_installed(text: Str, network: Network) -> Installed {
  rows = read_rows<InstalledRow>(:installed, text)

  // The network's names are already known to differ.
  sites = positions_of(network.sites.count(), at => network.sites.name(at).utf8_lossy())
  satellites = positions_of(network.satellites.size, at => network.satellites[at].name)
  dishes = positions_of(network.dishes.size, at => network.dishes[at].name)

  var installed: Installed = List.filled(network.sites.count(), none)
  var lines = List.filled(network.sites.count(), 0)
  for row in rows {
    InstalledRow { site, satellite, dish } = row.value
    at = look_up(sites, "site", site, :installed, row.line)
    if installed[at] is not none { fail repeated(:installed, site, lines[at], row.line) }

    lines[at] = row.line
    installed[at] = Equipment {
      satellite: u32(look_up(satellites, "satellite", satellite, :installed, row.line)),
      dish: u32(look_up(dishes, "dish", dish, :installed, row.line)),
    }
  }

  installed
}
