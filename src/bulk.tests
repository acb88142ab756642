import random { Rng }
import system { FakeDisk }
import ./input { Sheets }
import ./networks
import ./samples

with Fs, Disk, FileInfo, FileControl = FakeDisk.new()

fn read_quickly(sheets: Sheets, piece_size: Size) -> Network? {
  io.make_folders("in")
  io.save("in/sites.csv", sheets.sites)
  io.save("in/skyline.csv", sheets.skyline)
  io.save("in/satellites.csv", sheets.satellites)
  io.save("in/dishes.csv", sheets.dishes)
  read("in", piece_size)
}

// Returns whether it read the files. If it did, the plain reader has to give the same network.
fn reads_them(sheets: Sheets, piece_size: Size = 1000) -> Bool {
  network = read_quickly(sheets, piece_size) else return false
  plain = input.parse(sheets)
  expect network.satellites == plain.satellites and network.dishes == plain.dishes
  sites.expect_same(network.sites, plain.sites)
  true
}

// Writes rows with their columns shuffled, in one of the styles that spreadsheets and people use.
fn sheet_of(edit rng: Rng, header: Str, rows: [List<Text>]) -> Text {
  var order = List.filled_by(header.count(",") + 2, column => column)
  rng.shuffle(edit order)
  (ending, space) = (["\n", "\r\n"][rng.below(2)], ["", "", " "][rng.below(3)])
  var lines = List<Text>()
  for row in [header.trim().split(',').map(name => name.upper_ascii())].list() + rows.list() {
    texts = order.map(column => {
      text = "{space}{row.get(column) else "other"}"
      if text.has(',') or text.has('"') { `"` + text.replace(`"`, `""`) + `"` } else { text }
    })

    lines.push(texts.join(",") + if rng.chance(0.02) { ending } else { "" })
  }

  ["", "\u{feff}"][rng.below(2)] + lines.join(ending) + ["", ending][rng.below(2)]
}

fn sheets_of(seed: Int, site_count: Size) -> Sheets {
  var rng = random.new(seed), site_rows = List<List<Text>>(), skyline_rows = List<List<Text>>()
  has_quotes = rng.chance(0.3)
  for site in networks.network(seed, site_count, 0, 0).sites {
    name = if has_quotes { site.name } else { site.name.replace(",", "").replace(`"`, "") }
    site_rows.push([
      name,
      "{site.latitude}",
      "{site.longitude}",
      "{site.altitude_m}",
      "{site.rain_mm_h}",
      "{site.rain_height_km}",
      "{site.availability_percent}",
      "{site.margin_db}",
      "{site.bandwidth}",
      ["", "yes", "no", "YES", "No"][rng.below(5)],
    ])

    for each in site.obstacles {
      spelled = if rng.chance(0.2) { name.upper_ascii() } else { name }
      skyline_rows.push([spelled, "{each.from_azimuth}", "{each.to_azimuth}", "{each.elevation}"])
    }
  }

  // Any number of the last rows may be out of order.
  rng.shuffle(edit skyline_rows[min(rng.below(3 * site_count + 1), skyline_rows.size)..])
  header = if rng.chance(0.5) { samples.marked_sites_header } else { samples.sites_header }
  Sheets {
    ..samples.sheets(),
    sites: sheet_of(edit rng, header, site_rows),
    skyline: sheet_of(edit rng, samples.skyline_header, skyline_rows),
  }
}

test "valid files are read as the plain reader reads them, wherever the pieces are cut" (
  seed: Int,
  site_count: u8,
  piece_size: u8,
) {
  expect reads_them(sheets_of(seed, site_count), piece_size: 20 + Int(piece_size) * Int(piece_size))
}

test "a damaged file is given up on, unless the plain reader reads it the same" (
  seed: Int,
  position: u16,
  damage: u8,
  is_in_sites: Bool,
) {
  var sheets = sheets_of(seed, 6)
  edit text = if is_in_sites { sheets.sites } else { sheets.skyline }
  var bytes = copy text.bytes
  at = Int(position) % bytes.size
  bytes.replace_range(at, at + damage % 2, [",\"\r\n 09-.e"[damage / 2 % 10]])
  text = bytes.utf8_lossy()
  _ = reads_them(sheets, piece_size: 100)
}

test "a number is accepted only where the plain reader accepts it" {
  spellings = [
    "-0", "-0.0", "0", "1", "+1", "1.", ".5", "1e1", "1E-2", "+1.0", "01", "1.0", "1.500", "1.505",
    "0x1", "1_0", "", "NaN", "inf", "-0.0000001", "-90", "-90.0000001", "90", "90.01", "90.0000001",
    "-180", "-180.0000001", "180", "180.0000001", "-500", "-500.00001", "9000", "9000.00001",
    "1000", "1000.000001", "20", "20.0000001", "95", "94.9999999", "99.999", "99.9990001", "100",
    "100.01", "360", "360.01", "-0.01", "9999999", "9223372036854775807", "9223372036854775808",
    "1.0.0", "9007199254740993.0",
  ]

  column = each(1..12)
  for spelling in spellings {
    var texts: List<Text> = ["Suva", "1", "1", "1", "1", "1", "99", "1", "1", "1", "1", "1"]
    texts[column] = spelling
    _ = reads_them(Sheets {
      ..samples.sheets(),
      sites: samples.sites_header + texts[..9].join(","),
      skyline: samples.skyline_header + "Suva," + texts[9..].join(","),
    })
  }
}

test "it gives up on a can_visit that isn't yes or no, whatever the row's numbers are like" {
  row = "Suva,{each("1", "1e0")},1,1,1,1,99,1,1,{each("maybe", "n", "noo", "ye", "true", "0")}"
  expect not reads_them(Sheets { ..samples.sheets(), sites: samples.marked_sites_header + row })
}

test "it gives up on a repeated name, an unknown site, a lone CR and a line break between pieces" {
  (sheets, row) = (samples.sheets(), ",0,0,0,0,0,99,0,1")
  expect reads_them(Sheets { ..sheets, sites: "{sheets.sites}\"Two\nlines\"{row}" })
  expect not reads_them(
    Sheets { ..sheets, sites: "{sheets.sites}\"Two\nlines\"{row}" },
    piece_size: 1,
  )
  expect not reads_them(Sheets { ..sheets, sites: "{sheets.sites}SUVA{row}" })
  expect not reads_them(Sheets { ..sheets, sites: "{sheets.sites}Apia{row}\r" })
  expect not reads_them(Sheets { ..sheets, skyline: "{sheets.skyline}Apia,1,2,3" })
}

test "a line may be far longer than a piece" {
  sheets = samples.sheets()
  expect reads_them(Sheets {
    ..sheets,
    sites: "{sheets.sites}{"Apia".repeat(2000)},0,0,0,0,0,99,0,1",
  })
}
