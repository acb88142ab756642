import system { FakeStdout }
import ./allocate
import ./model
import ./networks
import ./samples
import ./scenario { Dish, Equipment, Installed, Margin, Obstacle, Satellite, Scenario, Site }

fn report_of(take scenario: Scenario, installed: Installed? = none) -> Text {
  survey = samples.survey_of(scenario, installed)
  with Stdout = FakeStdout() {
    write_plan(allocate.make_plan(survey))
    Stdout.out.utf8_lossy()
  }
}

fn alone(site: Site) -> Scenario {
  Scenario { sites: [site], satellites: [samples.satellite()], dishes: [samples.dish()] }
}

test "a whole report, with each reason for a second link" {
  site = samples.site()
  sites: List<Site> = [
    Site {
      ..site,
      name: "Valley",
      obstacles: [Obstacle { from_azimuth: 0, to_azimuth: 360, elevation: 80 }],
    },
    Site { ..site, obstacles: [Obstacle { from_azimuth: 300, to_azimuth: 10, elevation: 12.5 }] },
    Site { ..site, name: "Stormy", margin_db: 20 },
    Site { ..site, name: "Busy", bandwidth: 101 },
  ]

  satellites: List<Satellite> = [
    Satellite { ..samples.satellite(), name: "Far", longitude: -20.0 },
    samples.satellite(),
  ]
  dishes: List<Dish> = [Dish { ..samples.dish(), name: "Large", diameter_m: 2.4 }, samples.dish()]
  expect report_of(Scenario { sites, satellites, dishes }) == """
    POINTING CARDS: 1

    Suva
      Satellite  Tern at 170° E
      Dish       Standard, 1.20 m
      Azimuth    334.50° clockwise from true north
      Elevation  66.63°, over a skyline of 12.50°
      Distance   36231 km
      Bandwidth  1 unit
      Rain loss  up to 2.09 dB for 99.5% of the year
      Spare      7.92 dB in that rain, and 1.00 dB is required

    BRANCHES THAT NEED A SECOND KIND OF LINK: 3

    Valley: no satellite is above its skyline
    Stormy: no dish meets its rain margin (Large on Tern is 6.06 dB short)
    Busy: no room for 101 units on Tern

    CAPACITY

    Satellite  Branches  Units used  Capacity
    Far               0           0       100
    Tern              1           1       100

    """
}

test "a satellite in the west is marked W" {
  satellite = Satellite { ..samples.satellite(), longitude: -177.5 }
  expect report_of(Scenario { ..alone(samples.site()), satellites: [satellite] })
    .contains("Tern at 177.5° W\n")
}

test "an empty list of dishes is given as the reason" {
  expect report_of(Scenario { ..alone(samples.site()), dishes: [] })
    .contains("Suva: no dish is listed\n")
}

test "a name can't add a line to a card" {
  report = report_of(alone(Site { ..samples.site(), name: "Suva\n  Azimuth 1\u{1b}" }))
  expect report.contains("\nSuva\u{fffd}  Azimuth 1\u{fffd}\n")
}

fn work_with(margin_db: Margin, satellite: u32, dish: u32) -> Text {
  scenario = Scenario {
    sites: [Site { ..samples.site(), margin_db }],
    satellites: [
      samples.satellite(),
      Satellite { ..samples.satellite(), name: "Full", capacity: 0 },
    ],
    dishes: [samples.dish(), Dish { ..samples.dish(), name: "Large", diameter_m: 2.4 }],
  }

  report = report_of(scenario, [Equipment { satellite, dish }])
  report.lines().filter_map(line => line.strip_prefix("  Work       ")).join("\n")
}

test "a dish is kept just if it meets the margin, and the work names the old equipment" {
  expect work_with(margin_db: 1, satellite: 0, dish: 1) == "none, keep Large (13.94 dB spare)"
  expect work_with(7.92, 0, 0) == "none, keep Standard (7.92 dB spare)"
  expect work_with(7.93, 0, 0) == "replace Standard"
  expect work_with(7.92, 1, 0) == "repoint from Full, keep Standard (7.92 dB spare)"
  expect work_with(7.93, 1, 0) == "repoint from Full, replace Standard"
}

test "with an installed.csv, the visits and the dishes to order follow the capacity" {
  site = samples.site()
  sites: List<Site> = [
    site,
    Site { ..site, name: "New\n" },
    Site { ..site, name: "Busy", bandwidth: 101 },
  ]
  had = Equipment { satellite: 0, dish: 0 }
  report = report_of(Scenario { ..alone(site), sites }, [had, none, had])
  expect report.contains("\nBusy: no room for 101 units on Tern; it loses its link on Tern\n")
  expect report.ends_with(
    "100\n\nVISITS: 1\n\nNew\u{fffd}: install\n\nDISHES TO ORDER: 1\n\nStandard: 1\n"
  )
  expect report_of(alone(site), [had]).ends_with("100\n\nVISITS: 0\n\nDISHES TO ORDER: 0\n")
}

test "the most signal to spare, and the most rain that a link can survive, fit on a card" {
  satellite = Satellite {
    ..samples.satellite(),
    longitude: 0.0,
    eirp_dbw: 100.0,
    carrier_mhz: 0.001,
    required_cn_db: -100.0,
    air_loss_db: 0.0,
    rain_k: 2.0,
  }

  dish = Dish { ..samples.dish(), diameter_m: 100, efficiency: 1.0, noise_k: 1.0 }
  sites = List.filled_by(20, rain => Site {
    ..samples.site(),
    latitude: 0.0,
    longitude: 0.0,
    rain_mm_h: F64(rain) * 10.0,
    availability_percent: 99.99,
    margin_db: 0,
  })

  scenario = Scenario { sites, satellites: [satellite], dishes: [dish] }
  report = report_of(scenario)
  expect report.contains("Spare      275.48") and report.contains("Rain loss  up to 250.72")
  expect report.contains("no dish meets") and report == model.report_of(scenario)
}

type Few = Int where 0 <= it <= 9

test "a small network gets the plain planner's report" (
  seed: Int,
  site_count: u8,
  satellite_count: Few,
  dish_count: Few,
) {
  scenario = networks.network(seed, site_count, satellite_count, dish_count)
  expect report_of(scenario) == model.report_of(scenario)
}

fn expect_plain_report(seed: Int, sites: Size, satellites: Size, dishes: Size) {
  scenario = networks.network(seed, sites, satellites, dishes)
  expect report_of(scenario) == model.report_of(scenario)
}

test "so does one with many sites" {
  set_max_claim_steps(100_000_000)
  set_time_limit(120s)
  expect_plain_report(each(1, 2, 3), 7000, 7, 5)
}

test "so does one with more sites than are estimated in one round" {
  set_max_claim_steps(100_000_000)
  set_time_limit(120s)
  expect_plain_report(seed: 4, sites: 8400, satellites: 3, dishes: 2)
}

test "so does one with two, three or more groups of satellites" {
  set_max_claim_steps(100_000_000)
  set_time_limit(120s)
  (sites, satellites, dishes) = each((900, 13, 14), (900, 24, 8), (600, 70, 3), (400, 300, 2))
  expect_plain_report(each(1, 2, 3), sites, satellites, dishes)
}

test "so does one with many dishes" {
  set_max_claim_steps(100_000_000)
  set_time_limit(120s)
  (sites, satellites, dishes) = each((300, 5, 40), (100, 4, 900))
  expect_plain_report(each(1, 2, 3), sites, satellites, dishes)
}

test "so do numbers from anywhere in their ranges" (scenario: Scenario) {
  expect report_of(scenario) == model.report_of(scenario)
}

fn expect_plain_report_around_dishes(seed: Int, sites: Size, satellites: Size, dishes: Size) {
  scenario = networks.network(seed, sites, satellites, dishes)
  installed = networks.installed(seed, scenario)
  expect report_of(scenario, installed) == model.report_of(scenario, installed)
}

test "a small network with installed dishes gets the plain planner's report" (
  seed: Int,
  site_count: u8,
  satellite_count: Few,
  dish_count: Few,
) {
  expect_plain_report_around_dishes(seed, site_count, satellite_count, dish_count)
}

test "so does a larger one with installed dishes" {
  set_max_claim_steps(100_000_000)
  set_time_limit(120s)
  (sites, satellites, dishes) = each((1500, 6, 5), (600, 24, 8), (300, 70, 3), (300, 5, 40))
  expect_plain_report_around_dishes(each(1..=6), sites, satellites, dishes)
}

fn expect_plain_report_with_marks(seed: Int, sites: Size, satellites: Size, dishes: Size) {
  scenario = networks.with_marks(seed, networks.network(seed, sites, satellites, dishes))
  installed = networks.installed(seed, scenario)
  expect report_of(scenario, installed) == model.report_of(scenario, installed)
  expect report_of(scenario) == model.report_of(scenario)
}

test "a small network with marked branches gets the plain planner's report" (
  seed: Int,
  site_count: u8,
  satellite_count: Few,
  dish_count: Few,
) {
  expect_plain_report_with_marks(seed, site_count, satellite_count, dish_count)
}

test "so does a larger one with marked branches" {
  set_max_claim_steps(100_000_000)
  set_time_limit(120s)
  (sites, satellites, dishes) = each((1500, 6, 5), (600, 24, 8), (300, 70, 3), (300, 5, 40))
  expect_plain_report_with_marks(each(1..=6), sites, satellites, dishes)
}

// Returns why a marked branch has no card. The second satellite is below the horizon.
fn line_of_marked(site: Site, had: Equipment?) -> Text {
  tern = samples.satellite()
  scenario = Scenario {
    sites: [Site { ..site, can_visit: :no }],
    satellites: [
      tern,
      Satellite { ..tern, name: "Far", longitude: -20.0 },
      Satellite { ..tern, name: "Roomy", capacity: 1000 },
    ],
    dishes: [samples.dish(), Dish { ..samples.dish(), name: "Large", diameter_m: 2.4 }],
  }

  report = report_of(scenario, [had])
  expect report.starts_with("POINTING CARDS: 0\n")
  expect report.ends_with("\nVISITS: 0\n\nDISHES TO ORDER: 0\n")
  report.lines().filter_map(line => line.strip_prefix("Suva: ")).join("\n")
}

test "a marked branch that's new can't be visited, whatever other reason there is" {
  site = Site { ..samples.site(), margin_db: each(1, 20), bandwidth: each(1, 5000) }
  expect line_of_marked(site, none) == "it can't be visited to install a dish"
}

test "a marked branch isn't left as it is against the skyline, its margin or the capacity" {
  (site, had) = (samples.site(), Equipment { satellite: 0, dish: 0 })
  expect line_of_marked(site, Equipment { ..had, satellite: 1 })
    == "it can't be visited to repoint or replace its dish; it loses its link on Far"
  expect line_of_marked(Site { ..site, margin_db: 7.93 }, had)
    == "it can't be visited to repoint or replace its dish; it loses its link on Tern"
  expect line_of_marked(Site { ..site, margin_db: 20 }, had)
    == "no dish meets its rain margin (Large on Tern is 6.06 dB short); it loses its link on Tern"
  expect line_of_marked(Site { ..site, bandwidth: 101 }, had)
    == "no room for 101 units on Tern; it loses its link on Tern"
}
