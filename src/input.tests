import ./samples

fn mistake_in(sheets: Sheets) -> Text {
  _ = parse(sheets) catch e { return "{e.sheet.file_name}: {e.message}" }
  "none"
}

fn with_sites(rows: Str) -> Sheets {
  Sheets { ..samples.sheets(), sites: samples.sites_header + rows }
}

fn with_skyline(rows: Str) -> Sheets {
  Sheets { ..samples.sheets(), skyline: samples.skyline_header + rows }
}

test "each column goes to its field" {
  expect parse(samples.sheets()) == Scenario {
    sites: [samples.site()],
    satellites: [samples.satellite()],
    dishes: [samples.dish()],
  }
}

test "a spreadsheet's file is read, with its columns in any order and others among them" {
  dishes = "\u{feff}Noise_K, name ,price,efficiency,diameter_m\r\n100,\"Standard\",$900, 0.65 ,1.20\r\n\r\n"
  expect parse(Sheets { ..samples.sheets(), dishes }).dishes == [samples.dish()]
}

test "every obstacle goes to the site that it names, in any case" {
  scenario = parse(Sheets {
    ..with_sites("Apia,0,0,0,0,0,99,0,1\nNouméa,0,0,0,0,0,99,0,1\n"),
    skyline: samples.skyline_header + "NOUMÉA,350,10.5,20\nApia,1,2,3\nNouméa,0,360,5\n",
  })

  expect scenario.sites[0].obstacles == [Obstacle { from_azimuth: 1, to_azimuth: 2, elevation: 3 }]
  expect scenario.sites[1].obstacles == [
    Obstacle { from_azimuth: 350, to_azimuth: 10.5, elevation: 20 },
    Obstacle { from_azimuth: 0, to_azimuth: 360, elevation: 5 },
  ]
}

test "an obstacle at an unknown site is refused" {
  expect mistake_in(with_skyline("Suva,1,2,3\nSuvva,1,2,3\n"))
    == `skyline.csv: no site is named "Suvva", on line 3`
}

test "a name can't be used twice" {
  expect mistake_in(with_sites("Apia,0,0,0,0,0,99,0,1\n\napia,0,0,0,0,0,99,0,1\n"))
    == `sites.csv: "apia" is on line 2, and again on line 4`

  sheets = samples.sheets()
  expect mistake_in(Sheets { ..sheets, dishes: sheets.dishes + "Standard,2,0.5,90\n" })
    == `dishes.csv: "Standard" is on line 2, and again on line 3`
  expect mistake_in(Sheets { ..sheets, satellites: sheets.satellites + "Tern,0,1,9,9,9,9,0,1,1\n" })
    == `satellites.csv: "Tern" is on line 2, and again on line 3`
}

test "a bad cell is named, with its line" {
  expect mistake_in(with_sites("Apia,91,0,0,0,0,99,0,1\n"))
    == "sites.csv: latitude: must be from -90 to 90, on line 2"
  expect mistake_in(with_sites("Apia,0,0,0,NaN,0,99,0,1\n"))
    == "sites.csv: rain_mm_h: must be from 0 to 1000, on line 2"
  expect mistake_in(with_sites("Apia,0,0,0,0,0,99,0,1.5\n"))
    == "sites.csv: bandwidth: must be a whole number, on line 2"
  expect mistake_in(with_sites("Apia,0,0,0,0,0,99,0,-1\n"))
    == "sites.csv: bandwidth: must be at least 1, on line 2"
  expect mistake_in(with_sites(" ,0,0,0,0,0,99,0,1\n"))
    == "sites.csv: name: can't be blank, on line 2"
  expect mistake_in(with_skyline("Suva,0,361,5\n"))
    == "skyline.csv: to_azimuth: must be from 0 to 360, on line 2"
  expect mistake_in(with_skyline("Suva,0,5\n"))
    == "skyline.csv: a row has a different number of cells than the header, on line 2"
}

test "an empty skyline file isn't taken for a clear sky" {
  expect mistake_in(Sheets { ..samples.sheets(), skyline: "" })
    == "skyline.csv: there's no column named site"
}
