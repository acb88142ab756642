// Reads the planner's four CSV files into a Scenario.
import csv
import unicode
import ./scenario { Azimuth, Dish, Name, Obstacle, Satellite, Scenario, Site, SkylineHeight }

pub table Sheet | file_name: Str {
  sites         | "sites.csv"
  skyline       | "skyline.csv"
  satellites    | "satellites.csv"
  dishes        | "dishes.csv"
}

pub fn Sheet.path_in(self, folder: Path) -> Path { "{folder}/{@file_name}" }

// The text of each file.
pub data Sheets { sites: Text, skyline: Text, satellites: Text, dishes: Text }

pub data Mistake { sheet: Sheet, message: Text }

pub data SkylineRow {
  site: Name,
  from_azimuth: Azimuth,
  to_azimuth: Azimuth,
  elevation: SkylineHeight,
}

pub SkylineRow is csv.Csv

data Row<T> { line: Size, value: T }

data MissingColumn { name: Text }

pub fn open_rows(text: Str) -> csv.Reader {
  var reader = csv.named_reader(text, ',')
  reader.rename_columns(name => name.trim().lower_ascii())
  reader
}

fn decode_rows<T: csv.Csv + Owned>(text: Str) -> List<Row<T>> {
  var reader = open_rows(text)

  // A file with no rows needs its header too, so that one that was emptied by accident is noticed.
  for name in csv.column_names<T>() {
    if not reader.names.has(name) { fail MissingColumn { name } }
  }

  var rows = List<Row<T>>()
  while reader.next() {
    value = reader.decode<T>(csv.RecordOptions { trim_cells: true })
    rows.push(Row { line: reader.line, value })
  }

  rows
}

fn read_rows<T: csv.Csv + Owned>(sheet: Sheet, text: Str) -> List<Row<T>> {
  decode_rows<T>(text) catch e {
    message = match e {
      MissingColumn(column) => "there's no column named {column.name}"
      csv.ParseError(problem) => "{problem}"
      csv.RecordError(problem) => "{problem}"
    }

    fail Mistake { sheet, message }
  }
}

// Returns each name's position among the rows. Names that differ only in case are the same name.
fn index_names<T>(sheet: Sheet, rows: [Row<T>], name_of: fn(T) -> Text) -> Map<Text, Size> {
  var positions = Map<Text, Size>()
  for position, row in rows {
    name = name_of(row.value)
    key = unicode.name_key(name)
    if positions.get(key) is some(first) {
      fail Mistake {
        sheet,
        message: "\"{name}\" is on line {rows[first].line}, and again on line {row.line}",
      }
    }

    positions[key] = position
  }

  positions
}

// Reads a file on its own, so it may not be the one that `parse` would report a mistake in first.
pub fn parse_alone<T: csv.Csv + Owned + Copy>(
  sheet: Sheet,
  text: Str,
  name_of: fn(T) -> Text,
) -> List<T> {
  rows = read_rows<T>(sheet, text)
  _ = index_names(sheet, rows, name_of)
  rows.map(row => row.value)
}

pub fn parse(sheets: Sheets) -> Scenario {
  site_rows = read_rows<Site>(:sites, sheets.sites)
  satellite_rows = read_rows<Satellite>(:satellites, sheets.satellites)
  dish_rows = read_rows<Dish>(:dishes, sheets.dishes)
  site_positions = index_names(:sites, site_rows, site => site.name)
  _ = index_names(:satellites, satellite_rows, satellite => satellite.name)
  _ = index_names(:dishes, dish_rows, dish => dish.name)

  var sites = site_rows.map(row => row.value)
  for row in read_rows<SkylineRow>(:skyline, sheets.skyline) {
    SkylineRow { site, from_azimuth, to_azimuth, elevation } = row.value

    // Skipping a misspelled name would leave a site with a hill that the plan doesn't know about.
    position = site_positions.get(unicode.name_key(site)) else fail Mistake {
      sheet: :skyline,
      message: "no site is named \"{site}\", on line {row.line}",
    }

    sites[position].obstacles.push(Obstacle { from_azimuth, to_azimuth, elevation })
  }

  Scenario {
    sites,
    satellites: satellite_rows.map(row => row.value),
    dishes: dish_rows.map(row => row.value),
  }
}
