// The plan as people read it: pointing cards, the branches that are left over, and the capacity.
import io
import parallel
import unicode
import ./grades
import ./link { rounded_up }
import ./page { Page, fixed_room, printable }
import ./plan { Plan }
import ./scenario { Decibels, Longitude, Obstacle }
import ./skyline
import ./survey { Route, Survey, smallest_dish }

fn orbital_slot(longitude: Longitude) -> Text {
  "{longitude.abs().without_exponent()}° {if longitude < 0.0 { "W" } else { "E" }}"
}

// The text that many branches share.
type Labels {
  satellite_names: List<Text>,
  dish_names: List<Text>,
  satellite_lines: List<Text>,
  dish_lines: List<Text>,
}

fn Labels.new(survey: Survey) -> Labels {
  (satellites, dishes) = (survey.network.satellites, survey.network.dishes)
  Labels {
    satellite_names: satellites.map(satellite => printable(satellite.name)),
    dish_names: dishes.map(dish => printable(dish.name)),
    satellite_lines: satellites.map(satellite => {
      "\n  Satellite  {printable(satellite.name)} at {orbital_slot(satellite.longitude)}"
    }),
    dish_lines: dishes.map(dish => "\n  Dish       {printable(dish.name)}, {dish.diameter_m} m"),
  }
}

// The plan went by estimates, but a card has the exact link, and the dish that it needs. `spares`
// has the spare signal with each dish.
inline fn put_card(
  edit page: Page,
  survey: Survey,
  labels: Labels,
  route: Route,
  spares: [i32],
  obstacles: [Obstacle],
) {
  (sites, site, link) = (survey.network.sites, route.site, route.link)
  height = skyline.height(obstacles, link.azimuth)
  if link.elevation <= height { panic("a site can see its satellite") }
  dish = smallest_dish(survey.network.dishes, spares, sites.margin(site))
    else panic("a site can use its satellite")

  (name, satellite_line) = (sites.name(site), labels.satellite_lines[route.satellite])
  page.make_room(3 * name.size + satellite_line.size + labels.dish_lines[dish].size + fixed_room)

  page.put_name(name)
  page.put(satellite_line)
  page.put(labels.dish_lines[dish])
  page.put("\n  Azimuth    ")
  page.put_hundredths(link.azimuth.units)
  page.put("° clockwise from true north\n  Elevation  ")
  page.put_hundredths(link.elevation.units)
  page.put("°, over a skyline of ")
  page.put_hundredths(height.units)
  page.put("°\n  Distance   ")
  page.put_rounded(link.distance_km)
  page.put(" km\n  Bandwidth  ")
  page.put_units(sites.bandwidth(site))
  page.put("\n  Rain loss  up to ")
  page.put_hundredths(rounded_up(link.rain_db))
  page.put(" dB for ")
  page.put_shortest(sites.place(site).availability_percent)
  page.put("% of the year\n  Spare      ")
  page.put_hundredths(spares[dish])
  page.put(" dB in that rain, and ")
  page.put_hundredths(sites.margin(site).units)
  page.put(" dB is required\n\n")
}

// The vector loops are given this many links at a time, so that their columns stay in the cache.
const links_at_once = 64

simd fn put_cards(take spent: Page, plan: Plan, labels: Labels, first: Size, end: Size) -> Page {
  var page = Page.reusing(spent)
  var pairs = List<(Size, Size)>(), obstacles = List<Obstacle>()
  for site in first..end {
    if plan.satellite_of(site) is some(satellite) { pairs.push((site, satellite)) }
  }

  for batch in pairs.chunks(links_at_once) {
    routes = plan.survey.routes(batch)
    spares = plan.survey.spares(routes)
    for i, route in routes {
      plan.survey.network.sites.get_obstacles(route.site, edit obstacles)
      put_card(
        edit page,
        plan.survey,
        labels,
        route,
        spares.chunk(i, plan.survey.network.dishes.size),
        obstacles,
      )
    }
  }

  page
}

data Attempt { satellite: Size, dish: Size, spare: Decibels }

// Returns the dish and the visible satellite that come nearest to working, or none if no dish is
// listed.
fn strongest_attempt(survey: Survey, site: Size, visible: [Size]) -> Attempt? {
  spares = survey.spares(survey.routes(visible.map(satellite => (site, satellite))))
  (best, count) = (try spares.find_max_by(spare => spare), survey.network.dishes.size)
  Attempt {
    satellite: visible[best / count],
    dish: best % count,
    spare: Decibels.units(spares[best]),
  }
}

// Says what stands in the way of a site that has no satellite.
fn put_reason(edit page: Page, plan: Plan, labels: Labels, site: Size) {
  sites = plan.survey.network.sites
  page.make_room(3 * sites.name(site).size + fixed_room)
  page.put_name(sites.name(site))

  var visible = List<Size>(), usable = List<Size>()
  for satellite in 0..plan.survey.satellite_count() {
    grade = plan.grades.get(site, satellite)
    if grade < grades.hidden_grade(plan.survey) { visible.push(satellite) }
    if grade < grades.weak_grade(plan.survey) { usable.push(satellite) }
  }

  if visible.is_empty() { return page.put(": no satellite is above its skyline\n") }
  if not usable.is_empty() {
    page.put(": no room for ")
    page.put_units(sites.bandwidth(site))
    for i, satellite in usable {
      page.add(if i == 0 { " on " } else { " or " })
      page.add(labels.satellite_names[satellite])
    }

    return page.put("\n")
  }

  best = strongest_attempt(plan.survey, site, visible) else return page.put(": no dish is listed\n")
  pair = "{labels.dish_names[best.dish]} on {labels.satellite_names[best.satellite]}"
  page.add(
    ": no dish meets its rain margin ({pair} is {sites.margin(site) - best.spare} dB short)\n"
  )
}

fn capacity_table(plan: Plan, site_counts: [Int]) -> Text {
  var rows: List<List<Text>> = [["Satellite", "Branches", "Units used", "Capacity"]]
  for at, satellite in plan.survey.network.satellites {
    (branches, used) = (site_counts[at], satellite.capacity - plan.room[at])
    rows.push([satellite.name, "{branches}", "{used}", "{satellite.capacity}"])
  }

  unicode.format_table(rows, [:left, :right, :right, :right])
}

// Fails as soon as any output is lost, so that no more is made.
fn print(text: [u8]) { io.with_stdout(add => add(text)) }

const items_per_page = 512
const pages_per_round = 12

// Writes pages for the items from 0 to `count`. While one core writes a round of them, the others
// fill the next.
inline fn write_pages(count: Size, fill: pure fn(take Page, Size, Size) -> Page) {
  var full = List.filled(pages_per_round, Page()), filling = List.filled(pages_per_round, Page())
  for start in 0..count by items_per_page * pages_per_round {
    _ = parallel.both_complete(
      () => for page in full { print(page.text()) },
      () => filling.parallel_each((i, edit slot) => {
        first = min(start + i * items_per_page, count)
        slot = fill(replace(edit slot, Page()), first, min(first + items_per_page, count))
      }),
    )
    swap(edit full, edit filling)
  }

  for page in full { print(page.text()) }
}

pub fn write_plan(plan: Plan) {
  (labels, census) = (Labels(plan.survey), plan.census())
  print("POINTING CARDS: {census.site_counts.sum()}\n\n")
  write_pages(plan.seats.size, (take spent, first, end) => {
    put_cards(spent, plan, labels, first, end)
  })

  left_out = census.unconnected
  print("BRANCHES THAT NEED A SECOND KIND OF LINK: {left_out.size}\n\n")
  write_pages(left_out.size, (take spent, first, end) => {
    var page = Page.reusing(spent)
    for site in left_out[first..end] { put_reason(edit page, plan, labels, site) }
    page
  })

  if not left_out.is_empty() { print("\n") }
  print("CAPACITY\n\n{capacity_table(plan, census.site_counts)}")
}
