// The planner written plainly: every link is worked out in full, every site is listed for every
// satellite that it could move to, and the report is built from ordinary text. The real one has to
// print the same bytes. They share only the formulas for one link, and the skyline's rule.
import printf
import unicode
import ./link { Beam, Link }
import ./scenario { Decibels, Equipment, Installed, Meters, Scenario }
import ./signal { Receiver }
import ./skyline

// One satellite from one site.
pub data Prospect {
  look: Link,
  spares: List<Decibels>,  // By dish.
  is_visible: Bool,
  dish: Size?,  // The smallest that works.
}

// Returns the prospects by site, and then by satellite.
pub fn prospects_of(scenario: Scenario) -> List<List<Prospect>> {
  scenario.sites.map(site => scenario.satellites.map(satellite => {
    look = Link(site.place(), Beam(satellite))
    spares = scenario.dishes.map(dish => Receiver(satellite, dish).spare(look.arrival))
    is_visible = skyline.is_clear(site.obstacles, look.azimuth, look.elevation)
    working = indexes(spares.size).filter(dish => is_visible and spares[dish] >= site.margin_db)
    Prospect {
      look,
      spares,
      is_visible,
      dish: working.min_by(dish => scenario.dishes[dish].diameter_m),
    }
  }))
}

fn indexes(count: Size) -> List<Size> { List.filled_by(count, index => index) }

data Mover { growth: Meters, site: Size }

fn moves_sooner(a: Mover, b: Mover) -> Bool { (a.growth, a.site) < (b.growth, b.site) }

data Move { site: Size, satellite: Size }

// As README.md has them, in the order that they're served.
pub type Group = group_1 | held | group_2 | group_3

pub fn Group.is_after(self, other: Group) -> Bool { Int(self) > Int(other) }

// A site's own satellite, and the one that it's on.
type Detour = (Size?, Size?)

type Planner {
  scenario: Scenario,
  installed: Installed?,
  prospects: List<List<Prospect>>,
  given: List<Size?>,
  room: List<Int>,
  group_of: List<Group>,

  // These decide the order of the changes that cross between groups.
  failures: List<List<List<Int>>> = [],  // By satellite, the room whenever a held site failed.
  stuck: Map<Size, Detour> = Map(),      // Those of group 1 that couldn't go back.
  delays: Map<Detour, Int> = Map(),

  // The rest are for the group that's being connected.
  capacities: List<Int> = [],
  movers: List<Map<Size, Heap<Mover>>>,  // By their satellite, and then the one they could move to.
  is_packed: List<Bool>,
  is_closed: List<Bool>,
  undo: List<Move> = [],
}

fn Planner.bandwidth(self, site: Size) -> Int { @scenario.sites[site].bandwidth }

fn Planner.is_marked(self, site: Size) -> Bool { @scenario.sites[site].can_visit == :no }

// Returns none if the site can't be put on the satellite.
fn Planner.diameter(self, site: Size, satellite: Size) -> Meters? {
  if @is_marked(site) and @home(site) != satellite { return none }
  @scenario.dishes[try @prospects[site][satellite].dish].diameter_m
}

fn Planner.equipment(self, site: Size) -> Equipment? { (try @installed)[site] }

fn Planner.dish_will_do(self, site: Size, satellite: Size) -> Bool {
  (had, prospect) = (@equipment(site) else return false, @prospects[site][satellite])
  prospect.is_visible and prospect.spares[had.dish] >= @scenario.sites[site].margin_db
}

// Returns a working site's own satellite.
fn Planner.home(self, site: Size) -> Size? {
  own = (try @equipment(site)).satellite
  if @dish_will_do(site, own) { own } else { none }
}

fn Planner.assign(edit self, site: Size, satellite: Size) {
  if @given[site] is some(previous) { @room[previous] += @bandwidth(site) }
  @room[satellite] -= @bandwidth(site)
  @given[site] = satellite

  diameter = @diameter(site, satellite) else panic("the site can use the satellite")
  for other in 0..@room.size {
    if other == satellite { continue }
    other_diameter = @diameter(site, other) else continue
    mover = Mover { growth: other_diameter - diameter, site }
    @movers[satellite].get_or_insert(other, Heap<Mover>()).push(mover, moves_sooner)
  }
}

fn Planner.unassign(edit self, site: Size) {
  @room[@given[site] else panic("it has a seat")] += @bandwidth(site)
  @given[site] = none
}

fn Planner.better_satellite(self, site: Size) -> Size? {
  if @home(site) is some(home) {
    if @given[site] == home { return none }
    if @bandwidth(site) <= @room[home] { return home }
  }

  var offers = List<(Meters, Decibels, Size)>()
  for satellite, prospect in @prospects[site] {
    dish = prospect.dish else continue
    diameter = @diameter(site, satellite) else continue
    if @bandwidth(site) > @room[satellite] { continue }
    if @given[site] is some(own) and @diameter(site, own) is some(had) and had <= diameter {
      continue
    }

    offers.push((diameter, -prospect.spares[dish], satellite))
  }

  (try offers.min()).2
}

fn Planner.find_move(edit self, satellite: Size) -> Move? {
  var ways = List<(Meters, Move)>()
  for other, edit waiting in @movers[satellite] {
    if @is_closed[other] { continue }
    while waiting.peek() is some(top) and @given[top.site] != satellite {
      waiting.pop(moves_sooner)
    }

    top = waiting.peek() else continue
    ways.push((top.growth, Move { site: top.site, satellite: other }))
  }

  ways.sort_by(((growth, _)) => growth)
  for (_, way) in ways {
    if @bandwidth(way.site) <= @room[way.satellite] { return way }
  }

  for (_, way) in ways {
    if @is_closed[way.satellite] { continue }
    if @make_room(way.satellite, @bandwidth(way.site)) { return way }
  }

  none
}

fn Planner.make_room(edit self, satellite: Size, bandwidth: Int) -> Bool {
  if bandwidth > @capacities[satellite] { return false }

  was_closed = @is_closed
  @is_closed[satellite] = true
  while @room[satellite] < bandwidth {
    way = @find_move(satellite) else return false
    @assign(way.site, way.satellite)
    @undo.push(Move { site: way.site, satellite })
  }

  @is_closed = was_closed
  true
}

fn Planner.make_room_for(edit self, site: Size) -> Size? {
  choices = indexes(@room.size).filter_map(satellite => (try @diameter(site, satellite), satellite))
  for (_, satellite) in choices.sorted() {
    if @is_packed[satellite] { continue }

    @is_closed.fill(false)
    @undo.clear()
    if @make_room(satellite, @bandwidth(site)) { return satellite }

    while @undo.pop() is some(back) { @assign(back.site, back.satellite) }
    for other, is_closed in @is_closed {
      if is_closed { @is_packed[other] = true }
    }
  }

  none
}

fn Planner.give_room_to_held(edit self, order: [Size]) {
  for site in order.filter(site => @group_of[site] == :held and @given[site] is none) {
    @assign(site, @better_satellite(site) else continue)
  }
}

// Returns whether any site gained.
fn Planner.hand_out_room(edit self, order: [Size]) -> ignorable Bool {
  var has_gained = false
  loop {
    var has_changed = false
    for site in order {
      @assign(site, @better_satellite(site) else continue)
      @give_room_to_held(order)
      has_changed = true
    }

    if not has_changed { return has_gained }
    has_gained = true
  }
}

// Connects the first site that one move would make room for, and returns whether there was one.
fn Planner.make_way(edit self, order: [Size]) -> Bool {
  var exits = List.filled(@room.size, List<(Meters, Size, Size)>())
  for other in order {
    own = @given[other] else continue
    had = @diameter(other, own) else panic("the site can use its satellite")
    for to, room in @room {
      if to != own and room >= @bandwidth(other) and @diameter(other, to) is some(needed) {
        exits[own].push((needed - had, other, to))
      }
    }
  }

  for site in order.filter(site => @given[site] is none) {
    var ways = List<(Meters, Meters, Size, Size, Size)>()
    for own, room in @room {
      diameter = @diameter(site, own) else continue
      for (growth, other, to) in exits[own] {
        if room + @bandwidth(other) >= @bandwidth(site) {
          ways.push((diameter, growth, other, to, own))
        }
      }
    }

    (_, _, mover, to, freed) = ways.min() else continue
    @assign(mover, to)
    @assign(site, freed)
    return true
  }

  false
}

// Gives the first site that was passed over the last seat that it could use, and returns whether
// there was one.
fn Planner.restore_turn(edit self, order: [Size]) -> Bool {
  last_turns = indexes(@room.size).map(each => order.find_last_where(site => @given[site] == each))
  for turn, site in order {
    if @given[site] is not none { continue }

    usable = indexes(@room.size).filter(each => @diameter(site, each) is not none)
    last = usable.filter_map(each => last_turns[each]).max() else continue
    if last < turn { continue }

    satellite = @given[order[last]] else panic("it has a seat")
    @unassign(order[last])
    @assign(site, satellite)
    return true
  }

  false
}

// Plans a group in the capacity that's left, and moves no other.
fn Planner.serve(edit self, order: [Size]) {
  @capacities = @room
  @movers = List.filled_by(@room.size, _ => Map())
  @is_packed.fill(false)
  for site in order {
    @assign(site, @better_satellite(site) else @make_room_for(site) else continue)
  }

  loop {
    @hand_out_room(order)
    if not @make_way(order) and not @restore_turn(order) { return }
  }
}

// A site that could move to a satellite with room, with what's held against that move, in order.
data Exit { is_extra_visit: Bool, needs_dish: Bool, growth: Meters, site: Size, to: Size }

Exit is Ordered

// None of group 1 may go ahead of a held site that's left out.
fn Planner.exits(self, own: Size) -> List<Exit> {
  left_out = indexes(@given.size).filter(site => @group_of[site] == :held and @given[site] is none)
  var exits = List<Exit>()
  for site, given in @given {
    if given != own { continue }
    had = @diameter(site, own) else panic("the site can use its satellite")
    for to, room in @room {
      if to == own or room < @bandwidth(site) { continue }
      is_ahead = @group_of[site] == :group_1 and left_out.any(other => {
        @home(other) == to and (@bandwidth(other), other) < (@bandwidth(site), site)
      })

      if is_ahead { continue }

      growth = (@diameter(site, to) else continue) - had
      (is_extra_visit, needs_dish) = (@home(site) == own, not @dish_will_do(site, to))
      exits.push(Exit { is_extra_visit, needs_dish, growth, site, to })
    }
  }

  exits
}

// Gives room to the first site that's left out, or that's of group 1 and off its own satellite.
fn Planner.give_room(edit self, order: [Size]) -> Bool {
  for site in order {
    is_due = if @group_of[site] == :group_1 {
      @home(site) is some(home) and @bandwidth(site) <= @room[home]
    } else {
      @given[site] is none
    }

    if not is_due { continue }
    @assign(site, @better_satellite(site) else continue)
    return true
  }

  false
}

// Connects the first site that one move by a site of any group would make room for.
fn Planner.move_any_group(edit self, order: [Size]) -> Bool {
  exits = indexes(@room.size).map(own => @exits(own))
  for site in order.filter(site => @given[site] is none) {
    var ways = List<(Bool, Bool, Bool, Meters, Exit, Size)>()
    for own, room in @room {
      diameter = @diameter(site, own) else continue
      for exit in exits[own] {
        if room + @bandwidth(exit.site) >= @bandwidth(site) {
          ways.push((exit.is_extra_visit, exit.needs_dish, @home(site) != own, diameter, exit, own))
        }
      }
    }

    (_, _, _, _, best, freed) = ways.min() else continue
    @assign(best.site, best.to)
    @assign(site, freed)
    return true
  }

  false
}

// Seats the first site that's left out in place of a later group's branches, if they'd leave it
// room, or else of a later one of its own group. It's one of the first `count`.
fn Planner.displace(edit self, order: [Size], count: Size) -> Bool {
  turns_on =
    indexes(@room.size).map(own => indexes(order.size).filter(turn => @given[order[turn]] == own))
  for turn, site in order[..count] {
    if @given[site] is not none { continue }

    var ways = List<(Size, Size, List<Size>)>()
    for own, room in @room {
      if @diameter(site, own) is none { continue }
      for group in [Group.group_3, :group_2, @group_of[site]] {
        later = turns_on[own].filter(other => other > turn and @group_of[order[other]] == group)
        if room + later.sum(other => @bandwidth(order[other])) >= @bandwidth(site) {
          ways.push((later[later.size - 1], own, later))
        }
      }
    }

    (_, freed, in_the_way) = ways.max() else continue
    for other in in_the_way.reversed() {
      if @room[freed] >= @bandwidth(site) { break }
      @unassign(order[other])
    }

    @assign(site, freed)
    return true
  }

  false
}

// Lists every way for the sites that have these exits to free `needed`, each by one move or none.
fn Planner.ways(self, exits: [Exit], needed: Int, room: List<Int>) -> List<List<Exit>> {
  if needed > Set.of(exits.map(exit => exit.site)).keys().sum(site => @bandwidth(site)) {
    return []
  }

  site = (exits.first() else return [[]]).site
  rest = exits.filter(exit => exit.site != site)
  var ways = @ways(rest, needed, room)
  for exit in exits.filter(exit => exit.site == site and room[exit.to] >= @bandwidth(site)) {
    var left = room
    left[exit.to] -= @bandwidth(site)
    for way in @ways(rest, needed - @bandwidth(site), left) { ways.push([exit].list() + way) }
  }

  ways
}

// Frees room by the best of all ways, if at most eight sites could leave.
fn Planner.pack(edit self, exits: [Exit], needed: Int) {
  if Set.of(exits.map(exit => exit.site)).size > 8 { return }

  best = @ways(exits, needed, @room).min_by(
    way => (
      way.count(exit => exit.is_extra_visit),
      way.count(exit => exit.needs_dish),
      way.size,
      way.sum(exit => exit.growth.units),
      way.map(exit => (exit.site, exit.to)),
    )
  ) else return
  for exit in best { @assign(exit.site, exit.to) }
}

// Frees room by one move after another, or changes nothing. One that's enough alone is preferred.
fn Planner.step_aside(edit self, own: Size, bandwidth: Int, may_ask: fn(Exit) -> Bool) {
  (given, room) = (@given, @room)
  while @room[own] < bandwidth {
    best = @exits(own)
      .filter(may_ask)
      .map(exit => (@room[own] + @bandwidth(exit.site) < bandwidth, exit))
      .min()
    if best is some((_, exit)) {
      @assign(exit.site, exit.to)
    } else {
      (@given, @room) = (given, room)
      return
    }
  }
}

// Puts a working site on its own satellite, if others can leave room for it there.
fn Planner.clear_way_home(edit self, site: Size, may_add_visits: Bool) -> Bool {
  (home, bandwidth) = (@home(site) else panic("it's working"), @bandwidth(site))
  (given, room) = (@given, @room)
  if @given[site] is not none { @unassign(site) }
  @step_aside(home, bandwidth, exit => may_add_visits or not exit.is_extra_visit)
  if @room[home] < bandwidth {
    @pack(
      @exits(home).filter(exit => may_add_visits or not exit.is_extra_visit),
      bandwidth - @room[home],
    )
  }

  has_room = @room[home] >= bandwidth
  if has_room { @assign(site, home) } else { (@given, @room) = (given, room) }
  has_room
}

fn Planner.installed_after(self) -> Installed {
  indexes(@given.size).map(site => {
    own = @given[site] else return if @is_marked(site) { @equipment(site) } else { none }
    smallest = @prospects[site][own].dish else panic("the site can use its satellite")
    dish = if @equipment(site) is some(had) and @dish_will_do(site, own) {
      had.dish
    } else {
      u32(smallest)
    }

    Equipment { satellite: u32(own), dish }
  })
}

// Keeps a held site where it is by moving any others, or else with the later groups gone too.
fn Planner.keep_connected(edit self, site: Size) -> Bool {
  if @clear_way_home(site, may_add_visits: true) { return true }

  // What the next plan would do, with the dishes as they'll be.
  installed = replace(edit @installed, @installed_after())
  is_kept = @clear_way_home(site, may_add_visits: true)
  @installed = installed
  if is_kept { return true }

  (given, room) = (@given, @room)
  for other, own in given {
    if own == @home(site) and @group_of[other].is_after(:held) { @unassign(other) }
  }

  if @clear_way_home(site, may_add_visits: true) { return true }
  (@given, @room) = (given, room)
  false
}

// Whether a satellite is yet to be tried, or else it or one that a site there could move to has
// more room than at any of its failures.
fn Planner.has_new_room(self, own: Size) -> Bool {
  @failures[own].is_empty() or ([own].list() + @exits(own).map(exit => exit.to)).any(to => {
    @failures[own].all(room => @room[to] > room[to])
  })
}

// Keeps the first held site that can be kept, of the first on each satellite.
fn Planner.keep_one(edit self, order: [Size]) -> Bool {
  var tried = Set<Size>()
  for site in order.filter(site => @group_of[site] == :held and @given[site] is none) {
    home = @home(site) else panic("it's working")
    if not tried.add(home) { continue }
    if @has_new_room(home) and @keep_connected(site) {
      @failures[home].clear()
      return true
    }

    @failures[home].push(@room)
  }

  false
}

fn Planner.seat_held(edit self, order: [Size]) -> Bool {
  var has_changed = false
  while @keep_one(order) { has_changed = true }
  has_changed
}

// Puts a site of group 1 back, if sites that need a visit anyway can leave room for it. If they
// can't, it joins the stuck ones.
fn Planner.bring_home(edit self, order: [Size], site: Size) -> Bool {
  if @given[site] == @home(site) { return false }
  if @clear_way_home(site, may_add_visits: false) {
    @give_room_to_held(order)
    return true
  }

  @stuck[site] = (@home(site), @given[site])
  false
}

fn Planner.bring_new_home(edit self, order: [Size]) -> Bool {
  var has_changed = false
  for site in order.filter(site => @group_of[site] == :group_1 and not @stuck.has(site)) {
    if @bring_home(order, site) { has_changed = true }
  }

  has_changed
}

// Tries the stuck sites until one goes back. The detours take turns, after a delay of one for each
// round that they've been tried in vain.
fn Planner.bring_stuck_home(edit self, order: [Size]) -> Bool {
  waiting = order.filter_map(site => (site, try @stuck.get(site)))
  queue = indexes(waiting.size).map(at => {
    (site, detour) = waiting[at]
    (site, detour, waiting[..at].count(each => each.1 == detour))
  })

  for (site, detour, place) in queue.sorted_by(((_, its, at)) => at + (@delays.get(its) else 0)) {
    @stuck.swap_remove(site)
    if @bring_home(order, site) {
      @delays[detour] = 0
      return true
    }

    if place == 0 { @delays.increment(detour) }
  }

  false
}

fn Planner.forget_failures(edit self) { @failures = List.filled(@room.size, []) }

// Moves the first site that would gain by spare capacity, and returns whether there was one.
fn Planner.improve_one(edit self, order: [Size]) -> Bool {
  for site in order {
    @assign(site, @better_satellite(site) else continue)
    return true
  }

  false
}

// Seats one of the first `count` sites by a single change, and returns whether it could.
fn Planner.seat_one(edit self, order: [Size], count: Size) -> Bool {
  @give_room(order[..count]) or @move_any_group(order[..count]) or @displace(order, count)
}

fn Planner.rearrange(edit self, order: [Size]) {
  (@stuck, @delays) = (Map(), Map())
  @forget_failures()
  var has_handed_out = false
  loop {
    while @seat_one(order, order.count(site => not @group_of[site].is_after(:held)))
      or @seat_held(order)
      or @seat_one(order, order.size)
      or @bring_new_home(order)
      or (has_handed_out and @improve_one(order))
      or @bring_stuck_home(order) {}

    @forget_failures()
    if @seat_held(order) { continue }
    if not @hand_out_room(order) { return }
    has_handed_out = true
  }
}

fn planned(scenario: Scenario, installed: Installed?) -> Planner {
  count = scenario.satellites.size
  var planner = Planner {
    scenario,
    installed,
    prospects: prospects_of(scenario),
    given: List.filled(scenario.sites.size, none),
    room: scenario.satellites.map(satellite => satellite.capacity),
    group_of: List.filled(scenario.sites.size, Group.group_3),
    movers: List.filled_by(count, _ => Map()),
    is_packed: List.filled(count, false),
    is_closed: List.filled(count, false),
  }

  order = indexes(scenario.sites.size).sorted_by(site => scenario.sites[site].bandwidth)
  for site in order {
    if planner.home(site) is some(home) and planner.bandwidth(site) <= planner.room[home] {
      planner.assign(site, home)
      planner.group_of[site] = :group_1
    } else if planner.home(site) is not none and planner.is_marked(site) {
      planner.group_of[site] = :held
    } else if planner.equipment(site) is not none {
      planner.group_of[site] = :group_2
    }
  }

  var served = order.filter(site => planner.group_of[site] == :group_1)
  for group in [Group.held, :group_2, :group_3] {
    members = order.filter(site => planner.group_of[site] == group)
    planner.serve(members)
    served.extend(members)
    if installed is not none { planner.rearrange(served) }
  }

  planner
}

pub fn satellites_of(scenario: Scenario, installed: Installed) -> List<Size?> {
  planned(scenario, installed).given
}

fn printable(name: Str) -> Text { printf.replace_control_chars(name) }

fn Planner.card(self, at: Size, given: Size) -> Text {
  (site, satellite, prospect) =
    (@scenario.sites[at], @scenario.satellites[given], @prospects[at][given])
  chosen = prospect.dish else panic("the site can use the satellite")
  (dish, look) = (@scenario.dishes[chosen], prospect.look)
  var rain_db: Decibels = 0
  while F64(rain_db) < look.rain_db { rain_db += 0.01 }
  side = if satellite.longitude < 0.0 { "W" } else { "E" }
  """
    {printable(site.name)}
      Satellite  {printable(satellite.name)} at {satellite.longitude.abs().without_exponent()}° {side}
      Dish       {printable(dish.name)}, {dish.diameter_m} m
      Azimuth    {look.azimuth}° clockwise from true north
      Elevation  {look.elevation}°, over a skyline of {skyline.height(site.obstacles, look.azimuth)}°
      Distance   {look.distance_km.to_fixed(0)} km
      Bandwidth  {site.bandwidth.with_noun("unit", "units")}
      Rain loss  up to {rain_db} dB for {site.availability_percent}% of the year
      Spare      {prospect.spares[chosen]} dB in that rain, and {site.margin_db} dB is required
    """
}

fn Planner.why_unconnected(self, at: Size) -> Text {
  (site, prospects) = (@scenario.sites[at], @prospects[at])
  if @is_marked(at) and @equipment(at) is none { return "it can't be visited to install a dish" }

  visible = indexes(prospects.size).filter(satellite => prospects[satellite].is_visible)
  if visible.is_empty() { return "no satellite is above its skyline" }

  usable = visible.filter(satellite => prospects[satellite].dish is not none)
  if not usable.is_empty() {
    open = usable.filter(satellite => @diameter(at, satellite) is not none)
    if open.is_empty() { return "it can't be visited to repoint or replace its dish" }

    names = open.map(satellite => printable(@scenario.satellites[satellite].name))
    return "no room for {site.bandwidth.with_noun("unit", "units")} on {names.join(" or ")}"
  }

  attempts = visible.flat_map(each => indexes(@scenario.dishes.size).map(dish => (each, dish)))
  (nearest, dish) = attempts.max_by(((each, tried)) => prospects[each].spares[tried])
    else return "no dish is listed"
  pair = "{@scenario.dishes[dish].name} on {@scenario.satellites[nearest].name}"
  shortfall = site.margin_db - prospects[nearest].spares[dish]
  "no dish meets its rain margin ({printable(pair)} is {shortfall} dB short)"
}

fn Planner.work(self, at: Size, given: Size) -> Text {
  had = @equipment(at) else return "install"
  (from, dish) = (@scenario.satellites[had.satellite].name, @scenario.dishes[had.dish].name)
  spare = @prospects[at][given].spares[had.dish]
  printable(match (given == had.satellite, @dish_will_do(at, given)) {
    (true, true) => "none, keep {dish} ({spare} dB spare)"
    (false, true) => "repoint from {from}, keep {dish} ({spare} dB spare)"
    (true, false) => "replace {dish}"
    (false, false) => "repoint from {from}, replace {dish}"
  })
}

fn Planner.work_sections(self) -> Text {
  var visits = List<Text>(), orders = List<Size?>()
  for at, site in @scenario.sites {
    given = @given[at] else continue
    if @home(at) != given { visits.push("{printable(site.name)}: {@work(at, given)}\n") }
    if not @dish_will_do(at, given) { orders.push(@prospects[at][given].dish) }
  }

  counts = indexes(@scenario.dishes.size).filter(dish => orders.has(dish)).map(dish => {
    "{printable(@scenario.dishes[dish].name)}: {orders.count(each => each == dish)}\n"
  })

  "\nVISITS: {visits.size}\n{if visits.is_empty() { "" } else { "\n" }}{visits.join("")}"
    + "\nDISHES TO ORDER: {orders.size}\n{if orders.is_empty() { "" } else { "\n" }}{counts.join("")}"
}

pub fn report_of(scenario: Scenario, installed: Installed? = none) -> Text {
  planner = planned(scenario, installed)
  var cards = List<Text>(), left_out = List<Text>()
  for at, site in scenario.sites {
    if planner.given[at] is some(satellite) {
      work = if installed is none { "" } else { "  Work       {planner.work(at, satellite)}\n" }
      cards.push("{planner.card(at, satellite)}\n{work}\n")
    } else {
      lost = planner.equipment(at).map(had => {
        "; it loses its link on {printable(scenario.satellites[had.satellite].name)}"
      })

      left_out.push("{printable(site.name)}: {planner.why_unconnected(at)}{lost else ""}\n")
    }
  }

  var rows: List<List<Text>> = [["Satellite", "Branches", "Units used", "Capacity"]]
  for at, satellite in scenario.satellites {
    branches = planner.given.count(given => given == at)
    used = satellite.capacity - planner.room[at]
    rows.push([satellite.name, "{branches}", "{used}", "{satellite.capacity}"])
  }

  "POINTING CARDS: {cards.size}\n\n{cards.join("")}"
    + "BRANCHES THAT NEED A SECOND KIND OF LINK: {left_out.size}\n\n{left_out.join("")}"
    + (if left_out.is_empty() { "" } else { "\n" })
    + "CAPACITY\n\n{unicode.format_table(rows, [:left, :right, :right, :right])}"
    + (if installed is none { "" } else { planner.work_sections() })
}
