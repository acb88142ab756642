import ./samples

fn mistake_in(sheets: Sheets) -> Text {
  _ = parse(sheets) catch e { return "{e.sheet.file_name}: {e.message}" }
  "none"
}

fn with_sites(rows: Str) -> Sheets {
  Sheets { ..samples.sheets(), sites: samples.sites_header + rows }
}

fn with_skyline(rows: Str) -> Sheets {
  Sheets { ..samples.sheets(), skyline: samples.skyline_header + rows }
}

test "each column goes to its field" {
  expect parse(samples.sheets()) == Scenario {
    sites: [samples.site()],
    satellites: [samples.satellite()],
    dishes: [samples.dish()],
  }
}

test "a spreadsheet's file is read, with its columns in any order and others among them" {
  dishes = "\u{feff}Noise_K, name ,price,efficiency,diameter_m\r\n100,\"Standard\",$900, 0.65 ,1.20\r\n\r\n"
  expect parse(Sheets { ..samples.sheets(), dishes }).dishes == [samples.dish()]
}

test "every obstacle goes to the site that it names, in any case" {
  scenario = parse(Sheets {
    ..with_sites("Apia,0,0,0,0,0,99,0,1\nNouméa,0,0,0,0,0,99,0,1\n"),
    skyline: samples.skyline_header + "NOUMÉA,350,10.5,20\nApia,1,2,3\nNouméa,0,360,5\n",
  })

  expect scenario.sites[0].obstacles == [Obstacle { from_azimuth: 1, to_azimuth: 2, elevation: 3 }]
  expect scenario.sites[1].obstacles == [
    Obstacle { from_azimuth: 350, to_azimuth: 10.5, elevation: 20 },
    Obstacle { from_azimuth: 0, to_azimuth: 360, elevation: 5 },
  ]
}

test "an obstacle at an unknown site is refused" {
  expect mistake_in(with_skyline("Suva,1,2,3\nSuvva,1,2,3\n"))
    == `skyline.csv: no site is named "Suvva", on line 3`
}

test "a name can't be used twice" {
  expect mistake_in(with_sites("Apia,0,0,0,0,0,99,0,1\n\napia,0,0,0,0,0,99,0,1\n"))
    == `sites.csv: "apia" is on line 2, and again on line 4`

  sheets = samples.sheets()
  expect mistake_in(Sheets { ..sheets, dishes: sheets.dishes + "Standard,2,0.5,90\n" })
    == `dishes.csv: "Standard" is on line 2, and again on line 3`
  expect mistake_in(Sheets { ..sheets, satellites: sheets.satellites + "Tern,0,1,9,9,9,9,0,1,1\n" })
    == `satellites.csv: "Tern" is on line 2, and again on line 3`
}

test "a bad cell is named, with its line" {
  expect mistake_in(with_sites("Apia,91,0,0,0,0,99,0,1\n"))
    == "sites.csv: latitude: must be from -90 to 90, on line 2"
  expect mistake_in(with_sites("Apia,0,0,0,NaN,0,99,0,1\n"))
    == "sites.csv: rain_mm_h: must be from 0 to 1000, on line 2"
  expect mistake_in(with_sites("Apia,0,0,0,0,0,99,0,1.5\n"))
    == "sites.csv: bandwidth: must be a whole number, on line 2"
  expect mistake_in(with_sites("Apia,0,0,0,0,0,99,0,-1\n"))
    == "sites.csv: bandwidth: must be at least 1, on line 2"
  expect mistake_in(with_sites(" ,0,0,0,0,0,99,0,1\n"))
    == "sites.csv: name: can't be blank, on line 2"
  expect mistake_in(with_skyline("Suva,0,361,5\n"))
    == "skyline.csv: to_azimuth: must be from 0 to 360, on line 2"
  expect mistake_in(with_skyline("Suva,0,5\n"))
    == "skyline.csv: a row has a different number of cells than the header, on line 2"
}

fn with_can_visit(cell: Str) -> Sheets {
  rows = "Suva,0,0,0,0,0,99,0,1,yes\nApia,0,0,0,0,0,99,0,1,{cell}\n"
  Sheets { ..samples.sheets(), sites: samples.marked_sites_header + rows }
}

test "can_visit is yes or no in any case, and an empty cell or no such column means yes" {
  for cell in ["no", "NO", " No "] { expect parse(with_can_visit(cell)).sites[1].can_visit == :no }
  for cell in ["yes", "yEs", "", " "] {
    expect parse(with_can_visit(cell)).sites[1].can_visit == :yes
  }

  expect parse(samples.sheets()).sites[0].can_visit == :yes
}

test "any other can_visit is named, with its line" {
  expect mistake_in(with_can_visit(each("maybe", "n", "true", "0")))
    == "sites.csv: can_visit: must be yes or no, on line 3"
}

test "an empty skyline file isn't taken for a clear sky" {
  expect mistake_in(Sheets { ..samples.sheets(), skyline: "" })
    == "skyline.csv: there's no column named site"
}

fn installed_in(text: Str) -> Installed {
  sheets = with_sites("Apia,0,0,0,0,0,99,0,1\nNouméa,0,0,0,0,0,99,0,1\n")
  network = Network(parse(Sheets { ..sheets, dishes: sheets.dishes + "Storm,2.4,0.6,90\n" }))
  parse_installed(text, network)
}

fn mistake_in_installed(text: Str) -> Text {
  _ = installed_in(text) catch e { return "{e.sheet.file_name}: {e.message}" }
  "none"
}

test "installed.csv is read like the other files, and a site with no row is new" {
  expect installed_in("\u{feff}Dish,since, SITE ,satellite\r\nstorm,2019,\"NOUMÉA\", tern \r\n")
    == [none, Equipment { satellite: 0, dish: 1 }]
  expect installed_in(samples.installed_header) == [none, none]
}

test "an unknown name, a site's second row and an empty installed.csv are refused" {
  start = samples.installed_header + "Apia,Tern,Storm\n\n"
  expect mistake_in_installed(start + "Noumea,Tern,Storm\n")
    == `installed.csv: no site is named "Noumea", on line 4`
  expect mistake_in_installed(start + "Nouméa,Storm,Storm\n")
    == `installed.csv: no satellite is named "Storm", on line 4`
  expect mistake_in_installed(start + "Nouméa,Tern,Tern\n")
    == `installed.csv: no dish is named "Tern", on line 4`
  expect mistake_in_installed(start + "apia,Tern,Storm\n")
    == `installed.csv: "apia" is on line 2, and again on line 4`
  expect mistake_in_installed(start + "Nouméa,Tern,\n")
    == "installed.csv: dish: can't be blank, on line 4"
  expect mistake_in_installed("") == "installed.csv: there's no column named site"
}
