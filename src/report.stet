// The plan as people read it: pointing cards, the branches that are left over, and the capacity.
import printf
import unicode
import ./grades
import ./plan { Plan }
import ./scenario { Decibels, Longitude }
import ./skyline
import ./survey { Survey }

// A name comes from a file, and mustn't be able to add lines to a card or control the terminal.
fn printable(name: Str) -> Text { printf.replace_control_chars(name) }

fn orbital_slot(longitude: Longitude) -> Text {
  "{longitude.abs().without_exponent()}° {if longitude < 0.0 { "W" } else { "E" }}"
}

fn pointing_card(survey: Survey, at: Size, given: Size) -> Text {
  route = survey.route(at, given)
  :dish(chosen) = survey.fit(route) else panic("a site can use its satellite")
  sites = survey.network.sites
  satellite = survey.network.satellites[given]
  dish = survey.network.dishes[chosen]
  look = route.link
  spare = survey.spare(route, chosen)
  """
    {printable(sites.name(at).utf8_lossy())}
      Satellite  {printable(satellite.name)} at {orbital_slot(satellite.longitude)}
      Dish       {printable(dish.name)}, {dish.diameter_m} m
      Azimuth    {look.azimuth}° clockwise from true north
      Elevation  {look.elevation}°, over a skyline of {skyline.height(sites.obstacles_of(at), look.azimuth)}°
      Distance   {look.distance_km.to_fixed(0)} km
      Bandwidth  {sites.bandwidth(at).with_noun("unit", "units")}
      Rain loss  up to {look.rain_db.to_fixed(2)} dB for {sites.place(at).availability_percent}% of the year
      Spare      {spare} dB in that rain, and {sites.margin(at)} dB is required
    """
}

data Attempt { satellite: Size, dish: Size, spare: Decibels }

// Returns the dish and the visible satellite that come nearest to working, or none if no dish is
// listed.
fn strongest_attempt(survey: Survey, site: Size, visible: [Size]) -> Attempt? {
  routes = survey.routes(visible.map(satellite => (site, satellite)))
  attempts = routes.flat_map(route => List.filled_by(survey.network.dishes.size, dish => {
    Attempt { satellite: route.satellite, dish, spare: survey.spare(route, dish) }
  }))

  attempts.max_by(attempt => attempt.spare)
}

// Says what stands in the way of a site that has no satellite.
fn why_unconnected(survey: Survey, plan: Plan, at: Size) -> Text {
  network = survey.network
  sites = network.sites
  satellites: List<Size> = List.filled_by(network.satellites.size, satellite => satellite)
  visible =
    satellites.filter(satellite => plan.grades.get(at, satellite) < grades.hidden_grade(survey))
  if visible.is_empty() { return "no satellite is above its skyline" }

  usable = visible.filter(satellite => plan.grades.get(at, satellite) < grades.weak_grade(survey))
  if not usable.is_empty() {
    names = usable.map(satellite => printable(network.satellites[satellite].name))
    return "no room for {sites.bandwidth(at).with_noun("unit", "units")} on {names.join(" or ")}"
  }

  best = strongest_attempt(survey, at, visible) else return "no dish is listed"
  dish = printable(network.dishes[best.dish].name)
  satellite = printable(network.satellites[best.satellite].name)
  "no dish meets its rain margin ({dish} on {satellite} is {sites.margin(at) - best.spare} dB short)"
}

fn capacity_table(survey: Survey, plan: Plan) -> Text {
  var rows: List<List<Text>> = [["Satellite", "Branches", "Units used", "Capacity"]]
  for at, satellite in survey.network.satellites {
    (branches, used) = (plan.site_counts[at], satellite.capacity - plan.room[at])
    rows.push([satellite.name, "{branches}", "{used}", "{satellite.capacity}"])
  }

  unicode.format_table(rows, [:left, :right, :right, :right])
}

pub fn write_plan<E>(survey: Survey, plan: Plan, add: fn([u8]) fails E) {
  connected = plan.site_counts.sum()
  add("POINTING CARDS: {connected}\n\n")
  for site in 0..plan.seats.size {
    if plan.satellite_of(site) is some(given) { add("{pointing_card(survey, site, given)}\n\n") }
  }

  add("BRANCHES THAT NEED A SECOND KIND OF LINK: {plan.seats.size - connected}\n\n")
  for at in 0..plan.seats.size {
    if plan.satellite_of(at) is none {
      add(
        "{printable(survey.network.sites.name(at).utf8_lossy())}: {why_unconnected(survey, plan, at)}\n"
      )
    }
  }

  if connected < plan.seats.size { add("\n") }
  add("CAPACITY\n\n{capacity_table(survey, plan)}")
}
