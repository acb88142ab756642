// A small network in which a test says what each branch can see, and what it has installed.
import ./allocate
import ./confirm { ConfirmedPlan }
import ./networks
import ./plain
import ./samples
import ./scenario {
  Bandwidth, Capacity, Decibels, Degrees, Dish, Equipment, Installed, Meters, Obstacle, Satellite,
  Scenario, Site,
}
import ./survey { Survey }

const slots: List<F64> = [150.0, 165.0, -170.0, -150.0, -130.0]

pub data Branch { site: Site, had: Equipment? = none }

fn to_degrees(angle: F64) -> Degrees { Degrees.from_float(angle, :down) else panic("it's finite") }

// Returns a new branch with a mast in front of every satellite but these.
pub fn seeing(satellites: [Int], bandwidth: Bandwidth = 1) -> Branch {
  var obstacles = List<Obstacle>()
  for satellite, slot in slots {
    if satellites.has(satellite) { continue }
    azimuth = to_degrees(plain.look(samples.site(), slot).azimuth)
    obstacles.push(Obstacle { from_azimuth: azimuth - 1, to_azimuth: azimuth + 1, elevation: 90 })
  }

  Branch { site: Site { ..samples.site(), bandwidth, obstacles } }
}

pub fn Branch.installed_on(self, satellite: Int, dish: Int) -> Branch {
  Branch { ..self, had: Equipment { satellite: u32(satellite), dish: u32(dish) } }
}

// The largest dish works on every satellite, and the smallest on none.
pub fn Branch.working_on(self, satellite: Int) -> Branch { @installed_on(satellite, dish: 11) }
pub fn Branch.broken_on(self, satellite: Int) -> Branch { @installed_on(satellite, dish: 0) }

pub fn Branch.marked(self) -> Branch { Branch { ..self, site: Site { ..@site, can_visit: :no } } }

pub fn Branch.with_margin(self, margin: Int) -> Branch {
  Branch { ..self, site: Site { ..@site, margin_db: Decibels(margin) } }
}

pub data Layout { capacities: List<Capacity>, branches: List<Branch> }

// Each satellite is weaker than the one before it, and needs a larger dish.
pub fn Layout.scenario(self) -> Scenario {
  satellites = List.filled_by(@capacities.size, i => Satellite {
    ..samples.satellite(),
    longitude: slots[i],
    capacity: @capacities[i],
    eirp_dbw: 50.0 - 4.0 * F64(i),
  })

  dishes =
    List.filled_by(12, i => Dish { ..samples.dish(), diameter_m: Meters.units(30 * (i + 1)) })
  Scenario { sites: @branches.map(branch => branch.site), satellites, dishes }
}

pub fn Layout.installed(self) -> Installed { @branches.map(branch => branch.had) }

// If every branch is new, there's no installed.csv.
pub fn Layout.survey(self) -> Survey {
  are_all_new = @branches.all(branch => branch.had is none)
  samples.survey_of(@scenario(), if are_all_new { none } else { @installed() })
}

pub fn Layout.with_marks(take self, seed: Int) -> Layout {
  for at, site in networks.with_marks(seed, @scenario()).sites { @branches[at].site = site }
  self
}

// Returns each site's satellite.
pub fn satellites_in(confirmed: ConfirmedPlan) -> List<Size?> {
  List.filled_by(confirmed.cards.size, site => confirmed.plan.satellite_of(site))
}

// Plans a layout, and returns each branch's satellite.
pub fn satellites_given(capacities: [Capacity], branches: [Branch]) -> List<Size?> {
  survey = Layout { capacities, branches }.survey()
  satellites_in(allocate.make_plan(survey))
}
