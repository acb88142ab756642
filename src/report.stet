// The plan as people read it: pointing cards, the branches that are left over, and the capacity.
import io
import parallel
import unicode
import ./cards { Card }
import ./confirm { ConfirmedPlan }
import ./page { Page, fixed_room, printable }
import ./plan { Plan }
import ./reasons { Reason }
import ./scenario { Longitude }
import ./survey { Survey }

fn orbital_slot(longitude: Longitude) -> Text {
  "{longitude.abs().without_exponent()}° {if longitude < 0.0 { "W" } else { "E" }}"
}

// The text that many branches share.
type Labels {
  satellite_names: List<Text>,
  dish_names: List<Text>,
  satellite_lines: List<Text>,
  dish_lines: List<Text>,
}

fn Labels.new(survey: Survey) -> Labels {
  (satellites, dishes) = (survey.network.satellites, survey.network.dishes)
  Labels {
    satellite_names: satellites.map(satellite => printable(satellite.name)),
    dish_names: dishes.map(dish => printable(dish.name)),
    satellite_lines: satellites.map(satellite => {
      "\n  Satellite  {printable(satellite.name)} at {orbital_slot(satellite.longitude)}"
    }),
    dish_lines: dishes.map(dish => "\n  Dish       {printable(dish.name)}, {dish.diameter_m} m"),
  }
}

inline fn put_card(edit page: Page, plan: Plan, labels: Labels, site: Size, card: Card) {
  sites = plan.survey.network.sites
  satellite = plan.satellite_of(site) else panic("a site with a card has a satellite")
  (satellite_line, dish_line) = (labels.satellite_lines[satellite], labels.dish_lines[card.dish])
  name = sites.name(site)
  page.make_room(3 * name.size + satellite_line.size + dish_line.size + fixed_room)

  page.put_name(name)
  page.put(satellite_line)
  page.put(dish_line)
  page.put("\n  Azimuth    ")
  page.put_hundredths(card.azimuth)
  page.put("° clockwise from true north\n  Elevation  ")
  page.put_hundredths(card.elevation)
  page.put("°, over a skyline of ")
  page.put_hundredths(card.skyline)
  page.put("°\n  Distance   ")
  page.put_whole(card.distance_km)
  page.put(" km\n  Bandwidth  ")
  page.put_units(sites.bandwidth(site))
  page.put("\n  Rain loss  up to ")
  page.put_hundredths(card.rain_loss)
  page.put(" dB for ")
  page.put_shortest(sites.place(site).availability_percent)
  page.put("% of the year\n  Spare      ")
  page.put_hundredths(card.spare)
  page.put(" dB in that rain, and ")
  page.put_hundredths(sites.margin(site).units)
  page.put(" dB is required\n\n")
}

simd fn put_cards(
  take spent: Page,
  confirmed: ConfirmedPlan,
  labels: Labels,
  first: Size,
  end: Size,
) -> Page {
  var page = Page.reusing(spent)
  for site in first..end {
    if confirmed.cards[site] is some(card) {
      put_card(edit page, confirmed.plan, labels, site, card)
    }
  }

  page
}

// Says what stands in the way of a site that has no satellite.
fn put_reason(edit page: Page, confirmed: ConfirmedPlan, labels: Labels, site: Size) {
  sites = confirmed.plan.survey.network.sites
  page.make_room(3 * sites.name(site).size + fixed_room)
  page.put_name(sites.name(site))
  match Reason(confirmed, site) {
    :hidden => page.put(": no satellite is above its skyline")
    :no_dishes => page.put(": no dish is listed")
    :too_weak(best) => {
      pair = "{labels.dish_names[best.dish]} on {labels.satellite_names[best.satellite]}"
      shortfall = sites.margin(site) - best.spare
      page.add(": no dish meets its rain margin ({pair} is {shortfall} dB short)")
    }
    :no_room(usable) => {
      page.put(": no room for ")
      page.put_units(sites.bandwidth(site))
      for i, satellite in usable {
        page.add(if i == 0 { " on " } else { " or " })
        page.add(labels.satellite_names[satellite])
      }
    }
  }

  page.put("\n")
}

fn capacity_table(plan: Plan, site_counts: [Int]) -> Text {
  var rows: List<List<Text>> = [["Satellite", "Branches", "Units used", "Capacity"]]
  for at, satellite in plan.survey.network.satellites {
    (branches, used) = (site_counts[at], satellite.capacity - plan.room[at])
    rows.push([satellite.name, "{branches}", "{used}", "{satellite.capacity}"])
  }

  unicode.format_table(rows, [:left, :right, :right, :right])
}

// Fails as soon as any output is lost, so that no more is made.
fn print(text: [u8]) { io.with_stdout(add => add(text)) }

const items_per_page = 512
const pages_per_round = 12

// Writes pages for the items from 0 to `count`. While one core writes a round of them, the others
// fill the next.
inline fn write_pages(count: Size, fill: pure fn(take Page, Size, Size) -> Page) {
  var full = List.filled(pages_per_round, Page()), filling = List.filled(pages_per_round, Page())
  for start in 0..count by items_per_page * pages_per_round {
    _ = parallel.both_complete(
      () => for page in full { print(page.text()) },
      () => filling.parallel_each((i, edit slot) => {
        first = min(start + i * items_per_page, count)
        slot = fill(replace(edit slot, Page()), first, min(first + items_per_page, count))
      }),
    )
    swap(edit full, edit filling)
  }

  for page in full { print(page.text()) }
}

pub fn write_plan(confirmed: ConfirmedPlan) {
  plan = confirmed.plan
  (labels, census) = (Labels(plan.survey), plan.census())
  print("POINTING CARDS: {census.site_counts.sum()}\n\n")
  write_pages(plan.seats.size, (take spent, first, end) => {
    put_cards(spent, confirmed, labels, first, end)
  })

  left_out = census.unconnected
  print("BRANCHES THAT NEED A SECOND KIND OF LINK: {left_out.size}\n\n")
  write_pages(left_out.size, (take spent, first, end) => {
    var page = Page.reusing(spent)
    for site in left_out[first..end] { put_reason(edit page, confirmed, labels, site) }
    page
  })

  if not left_out.is_empty() { print("\n") }
  print("CAPACITY\n\n{capacity_table(plan, census.site_counts)}")
}
