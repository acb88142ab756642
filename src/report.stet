// The plan as people read it: pointing cards, the branches that are left over, the capacity, and
// with an installed.csv, the visits and the dishes to order.
import csv
import io
import parallel
import unicode
import ./cards { Card }
import ./confirm { ConfirmedPlan }
import ./input { InstalledRow }
import ./page { Page, fixed_room, printable }
import ./plan { Plan }
import ./reasons { Reason }
import ./scenario { Longitude }
import ./survey { Survey }
import ./work { Work }

fn orbital_slot(longitude: Longitude) -> Text {
  "{longitude.abs().without_exponent()}° {if longitude < 0.0 { "W" } else { "E" }}"
}

// The text that many branches share.
type Labels {
  satellite_names: List<Text>,
  dish_names: List<Text>,
  satellite_lines: List<Text>,
  dish_lines: List<Text>,
}

fn Labels.new(survey: Survey) -> Labels {
  (satellites, dishes) = (survey.network.satellites, survey.network.dishes)
  Labels {
    satellite_names: satellites.map(satellite => printable(satellite.name)),
    dish_names: dishes.map(dish => printable(dish.name)),
    satellite_lines: satellites.map(satellite => {
      "\n  Satellite  {printable(satellite.name)} at {orbital_slot(satellite.longitude)}"
    }),
    dish_lines: dishes.map(dish => "\n  Dish       {printable(dish.name)}, {dish.diameter_m} m"),
  }
}

fn Labels.describe(self, work: Work) -> Text {
  repoint = work.repoint_from.map(from => "repoint from {@satellite_names[from]}, ")
  match work.job {
    :install => "install"
    :keep(spare) => "{repoint else "none, "}keep {@dish_names[work.dish]} ({spare} dB spare)"
    :replace(dish) => "{repoint else ""}replace {@dish_names[dish]}"
  }
}

inline fn put_card(edit page: Page, plan: Plan, labels: Labels, site: u32, card: Card) {
  claim page.sites == old page.sites + [site]

  sites = plan.survey.network.sites
  satellite = plan.satellite_of(site) else panic("a site with a card has a satellite")
  (satellite_line, dish_line) = (labels.satellite_lines[satellite], labels.dish_lines[card.dish])
  page.make_room(3 * sites.name(site).size + satellite_line.size + dish_line.size + fixed_room)

  page.put_name(sites, site)
  page.put(satellite_line)
  page.put(dish_line)
  page.put("\n  Azimuth    ")
  page.put_hundredths(card.azimuth)
  page.put("° clockwise from true north\n  Elevation  ")
  page.put_hundredths(card.elevation)
  page.put("°, over a skyline of ")
  page.put_hundredths(card.skyline)
  page.put("°\n  Distance   ")
  page.put_whole(card.distance_km)
  page.put(" km\n  Bandwidth  ")
  page.put_units(sites.bandwidth(site))
  page.put("\n  Rain loss  up to ")
  page.put_hundredths(card.rain_loss)
  page.put(" dB for ")
  page.put_shortest(sites.place(site).availability_percent)
  page.put("% of the year\n  Spare      ")
  page.put_hundredths(card.spare)
  page.put(" dB in that rain, and ")
  page.put_hundredths(sites.margin(site).units)
  page.put(" dB is required\n")
}

// Says what stands in the way of a site that has no satellite.
fn put_reason(edit page: Page, confirmed: ConfirmedPlan, labels: Labels, site: u32) {
  claim page.sites == old page.sites + [site]

  sites = confirmed.plan.survey.network.sites
  page.make_room(3 * sites.name(site).size + fixed_room)
  page.put_name(sites, site)
  match Reason(confirmed, site) {
    :hidden => page.put(": no satellite is above its skyline")
    :no_dishes => page.put(": no dish is listed")
    :cannot_install => page.put(": it can't be visited to install a dish")
    :cannot_mend => page.put(": it can't be visited to repoint or replace its dish")
    :too_weak(best) => {
      pair = "{labels.dish_names[best.dish]} on {labels.satellite_names[best.satellite]}"
      shortfall = sites.margin(site) - best.spare
      page.add(": no dish meets its rain margin ({pair} is {shortfall} dB short)")
    }
    :no_room(usable) => {
      page.put(": no room for ")
      page.put_units(sites.bandwidth(site))
      for i, satellite in usable {
        page.add(if i == 0 { " on " } else { " or " })
        page.add(labels.satellite_names[satellite])
      }
    }
  }

  if confirmed.plan.survey.network.equipment_of(site) is some(had) {
    page.add("; it loses its link on {labels.satellite_names[had.satellite]}")
  }

  page.put("\n")
}

// Returns a page with each site's card, or its reason if it has none.
simd fn page_of(take spent: Page, confirmed: ConfirmedPlan, labels: Labels, sites: [u32]) -> Page {
  claim result.sites == sites

  var page = Page.reusing(spent)
  for site in sites {
    if confirmed.cards[site] is some(card) {
      put_card(edit page, confirmed.plan, labels, site, card)
      if confirmed.plan.survey.network.installed is not none {
        page.add("  Work       {labels.describe(Work(confirmed, site))}\n")
      }

      page.put("\n")
    } else {
      put_reason(edit page, confirmed, labels, site)
    }
  }

  page
}

fn capacity_table(plan: Plan, site_counts: [Int]) -> Text {
  var rows: List<List<Text>> = [["Satellite", "Branches", "Units used", "Capacity"]]
  for at, satellite in plan.survey.network.satellites {
    (branches, used) = (site_counts[at], satellite.capacity - plan.room[at])
    rows.push([satellite.name, "{branches}", "{used}", "{satellite.capacity}"])
  }

  unicode.format_table(rows, [:left, :right, :right, :right])
}

// Fails as soon as any output is lost, so that no more is made.
fn print(text: [u8]) {
  claim if succeeds { io.printed() == text }

  io.with_stdout(add => add(text))
}

// Prints the sections that follow the capacity table. `sites` are those that have cards.
fn print_work(confirmed: ConfirmedPlan, labels: Labels, sites: [u32]) {
  works = parallel.map(sites, site => Work(confirmed, site))
  var visits = "", orders = List.filled(labels.dish_names.size, 0)
  for i, work in works {
    if work.needs_dish() { orders[work.dish] += 1 }
    if work.needs_visit() {
      name = confirmed.plan.survey.network.sites.name(sites[i]).utf8_lossy()
      visits.add("{printable(name)}: {labels.describe(work)}\n")
    }
  }

  print("\nVISITS: {works.count(work => work.needs_visit())}\n")
  if not visits.is_empty() { print("\n{visits}") }

  print("\nDISHES TO ORDER: {orders.sum()}\n")
  if orders.sum() > 0 { print("\n") }
  for dish, count in orders {
    if count > 0 { print("{labels.dish_names[dish]}: {count}\n") }
  }
}

// A proof can't follow what's printed beside a parallel loop, so this keeps a record for it.
type Printed { sites: ProofOnly<List<u32>> = proof_only([]) }

fn Printed.print(edit self, page: Page) {
  claim if succeeds {
    io.printed() == page.text() and @sites == old @sites + page.sites
  }

  print(page.text())
  @sites = proof_only(@sites + page.sites)
}

const items_per_page = 512
const pages_per_round = 12
const items_per_round = items_per_page * pages_per_round

// Returns the sites that go on one page of a round.
inline fn share_of(round: [u32], page: Size) -> [u32] {
  round[min(page * items_per_page, round.size)..min((page + 1) * items_per_page, round.size)]
}

spec fn hold(pages: [Page], round: [u32]) -> Bool {
  pages.size == pages_per_round
    and round.size <= items_per_round
    and every i, page in pages { page.sites == share_of(round, i) }
}

fn Printed.print_round(edit self, pages: [Page], round: ProofOnly<List<u32>>) {
  proved require hold(pages, round)
  claim if succeeds { @sites == old @sites + round }

  for i, page in pages {
    invariant @sites == old @sites + round[..min(i * items_per_page, round.size)]

    @print(page)
  }
}

fn fill_round(edit pages: [Page], confirmed: ConfirmedPlan, labels: Labels, round: [u32]) {
  proved require pages.size == pages_per_round and round.size <= items_per_round
  claim hold(pages, round)

  pages.parallel_each((i, edit slot) => {
    slot = page_of(replace(edit slot, Page()), confirmed, labels, share_of(round, i))
  })
}

// While one core writes a round of pages, the others fill the next.
fn Printed.print_sites(edit self, confirmed: ConfirmedPlan, labels: Labels, sites: [u32]) {
  claim if succeeds { @sites == old @sites + sites }

  var full = List.filled(pages_per_round, Page()), filling = List.filled(pages_per_round, Page())
  var start = 0, end = 0
  while end < sites.size {
    // The sites before `start` are printed, and those from there to `end` are on the full pages.
    invariant @sites == old @sites + sites[..start] and hold(full, sites[start..end])

    next = sites[end..].first_items(items_per_round)
    round: ProofOnly<List<u32>> = proof_only(sites[start..end])
    _ = parallel.both_complete(
      () => @print_round(full, round),
      () => fill_round(edit filling, confirmed, labels, next),
    )
    swap(edit full, edit filling)
    (start, end) = (end, end + next.size)
  }

  @print_round(full, proof_only(sites[start..end]))
}

fn write_report(edit printed: Printed, confirmed: ConfirmedPlan) {
  proved require printed.sites.size == 0

  // Each site is printed exactly once.
  claim if succeeds {
    every site: u32 {
      printed.sites.count_of(site) == Int(site < confirmed.plan.seats.size)
    }
  }

  (labels, census) = (Labels(confirmed.plan.survey), confirmed.plan.census())
  print("POINTING CARDS: {census.connected.size}\n\n")
  printed.print_sites(confirmed, labels, census.connected)

  print("BRANCHES THAT NEED A SECOND KIND OF LINK: {census.unconnected.size}\n\n")
  printed.print_sites(confirmed, labels, census.unconnected)
  if not census.unconnected.is_empty() { print("\n") }

  print("CAPACITY\n\n{capacity_table(confirmed.plan, census.site_counts)}")
  if confirmed.plan.survey.network.installed is not none {
    print_work(confirmed, labels, census.connected)
  }
}

pub fn write_plan(confirmed: ConfirmedPlan) {
  var printed = Printed {}
  write_report(edit printed, confirmed)
}

// Prints installed.csv as it will be after the work. It's read back, so no name is altered.
pub fn write_installed(confirmed: ConfirmedPlan) {
  network = confirmed.plan.survey.network
  rows = parallel.filled_by(confirmed.cards.size, site => work.equipment_after(confirmed, site))
  var writer = csv.Writer.for_programs(',', line_ending: :lf)
  writer.write_header<InstalledRow>()
  for site, row in rows {
    equipment = row else continue
    writer.write_cell(network.sites.name(site).utf8_lossy())
    writer.write_cell(network.satellites[equipment.satellite].name)
    writer.write_cell(network.dishes[equipment.dish].name)
    writer.end_row()
  }

  print(writer.take_text())
}
