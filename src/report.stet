// The plan as people read it: pointing cards, the branches that are left over, and the capacity.
import printf
import unicode
import ./plan { Link, Plan }
import ./scenario { Decibels, Longitude }
import ./skyline
import ./survey { Survey }

// A name comes from a file, and mustn't be able to add lines to a card or control the terminal.
fn printable(name: Str) -> Text { printf.replace_control_chars(name) }

fn orbital_slot(longitude: Longitude) -> Text {
  "{longitude.abs().without_exponent()}° {if longitude < 0.0 { "W" } else { "E" }}"
}

fn pointing_card(survey: Survey, at: Size, link: Link) -> Text {
  sites = survey.network.sites
  satellite = survey.network.satellites[link.satellite]
  dish = survey.network.dishes[link.dish]
  look = survey.look(at, link.satellite)
  spare = survey.spare(at, link.satellite, link.dish)
  """
    {printable(sites.name(at).utf8_lossy())}
      Satellite  {printable(satellite.name)} at {orbital_slot(satellite.longitude)}
      Dish       {printable(dish.name)}, {dish.diameter_m} m
      Azimuth    {look.azimuth}° clockwise from true north
      Elevation  {look.elevation}°, over a skyline of {skyline.height(sites.obstacles_of(at), look.azimuth)}°
      Distance   {look.distance_km.to_fixed(0)} km
      Bandwidth  {link.bandwidth.with_noun("unit", "units")}
      Rain loss  up to {look.rain_db.to_fixed(2)} dB for {sites.place(at).availability_percent}% of the year
      Spare      {spare} dB in that rain, and {sites.margin(at)} dB is required
    """
}

data Attempt { satellite: Size, dish: Size, spare: Decibels }

// Returns the dish and the visible satellite that come nearest to working, or none if no dish is
// listed.
fn strongest_attempt(survey: Survey, site: Size, visible: [Size]) -> Attempt? {
  attempts = visible.flat_map(satellite => List.filled_by(survey.network.dishes.size, dish => {
    Attempt { satellite, dish, spare: survey.spare(site, satellite, dish) }
  }))

  attempts.max_by(attempt => attempt.spare)
}

// Says what stands in the way of a site that has no satellite.
fn why_unconnected(survey: Survey, at: Size) -> Text {
  network = survey.network
  sites = network.sites
  satellites: List<Size> = List.filled_by(network.satellites.size, satellite => satellite)
  visible = satellites.filter(satellite => survey.fit(at, satellite) is not :hidden)
  if visible.is_empty() { return "no satellite is above its skyline" }

  usable = visible.filter(satellite => survey.fit(at, satellite) is :dish(_))
  if not usable.is_empty() {
    names = usable.map(satellite => printable(network.satellites[satellite].name))
    return "no room for {sites.bandwidth(at).with_noun("unit", "units")} on {names.join(" or ")}"
  }

  best = strongest_attempt(survey, at, visible) else return "no dish is listed"
  dish = printable(network.dishes[best.dish].name)
  satellite = printable(network.satellites[best.satellite].name)
  "no dish meets its rain margin ({dish} on {satellite} is {sites.margin(at) - best.spare} dB short)"
}

fn capacity_table(plan: Plan) -> Text {
  var rows: List<List<Text>> = [["Satellite", "Branches", "Units used", "Capacity"]]
  for at, satellite in plan.survey.network.satellites {
    branches = plan.links.count(link => link?.satellite == at)
    rows.push([satellite.name, "{branches}", "{plan.used[at]}", "{satellite.capacity}"])
  }

  unicode.format_table(rows, [:left, :right, :right, :right])
}

pub fn write_plan<E>(plan: Plan, add: fn([u8]) fails E) {
  connected = plan.links.count(link => link is not none)
  add("POINTING CARDS: {connected}\n\n")
  for site, assigned in plan.links {
    if assigned is some(link) { add("{pointing_card(plan.survey, site, link)}\n\n") }
  }

  add("BRANCHES THAT NEED A SECOND KIND OF LINK: {plan.links.size - connected}\n\n")
  for at in 0..plan.links.size {
    if plan.links[at] is none {
      add(
        "{printable(plan.survey.network.sites.name(at).utf8_lossy())}: {why_unconnected(plan.survey, at)}\n"
      )
    }
  }

  if connected < plan.links.size { add("\n") }
  add("CAPACITY\n\n{capacity_table(plan)}")
}
