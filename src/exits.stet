// Finds the site that should move off a satellite, without looking at all of its sites. Thousands
// of new branches may each need such a move, among half a million that are installed.
//
// Each two satellites have a tree over the sites in order of bandwidth. No site below a node has a
// lower key for that move than the node does. So a site that leaves needs no update, and a search
// corrects the nodes that it visits.
import ./groups
import ./plan { Plan }
import ./survey { Survey }
import ./waitlist

// The lowest key wins. From its high bits down, it has whether the site needs no visit otherwise,
// whether it would need a dish, how many centimeters its smallest dish would grow, and the site.
type Key = Int

const extra_visit: Key = 1 << 49
const needs_dish: Key = 1 << 48
pub const most_growth = 1 << 14  // A dish is at most 100 m across.
const site_bits = 32
const nobody: Key = Int.max_value()

pub data Exit { key: Key, to: Size }

pub Exit is Ordered

pub fn Exit.site(self) -> Size { @key & ((1 << site_bits) - 1) }

// Lower is better. It counts an extra visit first, and then the need for a dish.
pub type Trouble = Int

pub const any_trouble: Trouble = (extra_visit | needs_dish) / needs_dish
pub const no_extra_visit: Trouble = extra_visit / needs_dish - 1

pub fn Exit.trouble(self) -> Trouble { @key / needs_dish }

pub fn Exit.is_extra_visit(self) -> Bool { (@key & extra_visit) != 0 }
pub fn Exit.needs_dish(self) -> Bool { (@key & needs_dish) != 0 }

// In centimeters. It's negative if the site's smallest dish would shrink.
pub fn Exit.growth(self) -> Int { ((@key % needs_dish) >> site_bits) - most_growth }

// Whether moves are ranked for this plan, or as the next would rank them once its work is done.
pub type Basis = this_plan | next_plan

// Returns none if the grades rule the move out. It takes any dish that's large enough to do, since
// only the exact link can say.
inline fn hopeful_key(plan: Plan, basis: Basis, site: Size, from: Size, to: Size) -> Key? {
  (network, diameters) = (plan.survey.network, plan.survey.diameters)
  if to == from { return none }
  needed = try diameters.get(plan.grades.get(site, to))

  // A working site is on its own satellite even if a wrong estimate says that no dish would do.
  present = diameters[min(plan.grades.get(site, from), diameters.size - 1)]
  may_keep = (network.equipment_of(site) is some(had)
      and network.dishes[had.dish].diameter_m >= needed)
    or (basis == :next_plan and present >= needed)
  (if basis == :next_plan or plan.is_at_home(site) { extra_visit } else { 0 })
    | (if may_keep { 0 } else { needs_dish })
    | ((most_growth + (needed - present).units) << site_bits)
    | site
}

// Whether the dish on a site's roof would do after a move, by the exact links.
fn dish_will_do(survey: Survey, basis: Basis, site: Size, from: Size, to: Size) -> Bool {
  if basis == :this_plan or survey.kept_spare(site, from) is not none {
    return survey.kept_spare(site, to) is not none
  }

  survey.fit(survey.route(site, from)) is :dish(ordered)
    and survey.spare(survey.route(site, to), ordered) >= survey.network.sites.margin(site)
}

pub type Exits {
  basis: Basis,
  sites: List<u32>,       // From the least bandwidth up.
  bandwidths: List<Int>,  // Of those.
  positions: List<u32>,   // By site, where it is among those.
  leaf_size: Size,
  leaf_count: Size,

  // By the satellite that's left, and then the other. The root is at 1, and a tree is empty until a
  // site could make its move.
  trees: List<List<List<Key>>>,
}

// Enters a site at a leaf of each tree of its satellite.
fn enter(
  edit trees: [List<Key>],
  plan: Plan,
  basis: Basis,
  site: Size,
  leaf: Size,
  leaf_count: Size,
) {
  from = plan.satellite_of(site) else return
  for to, edit tree in trees {
    key = hopeful_key(plan, basis, site, from, to) else continue
    if tree.is_empty() { tree.grow_to(2 * leaf_count, nobody) }

    var node = leaf_count + leaf
    while node > 0 and tree[node] > key {
      tree[node] = key
      node /= 2
    }
  }
}

pub fn Exits.new(plan: Plan, basis: Basis = :this_plan) -> Exits {
  (sites, count) = (groups.by_bandwidth(plan.survey), plan.survey.satellite_count())
  var positions = List.filled(sites.size, u32(0)), seated = List.filled(count, List<u32>())
  for position, site in sites {
    positions[site] = u32(position)
    if plan.satellite_of(site) is some(own) { seated[own].push(u32(position)) }
  }

  // A leaf then has about eight sites of each satellite.
  leaf_size = 8 * max(count, 1)
  leaf_count = 1 << (sites.size / leaf_size).bit_width()
  var trees = List.filled(count, List.filled(count, List<Key>()))
  trees.parallel_each((from, edit own) => {
    for position in seated[from] {
      enter(edit own, plan, basis, sites[position], position / leaf_size, leaf_count)
    }
  })

  bandwidths = sites.map(site => plan.bandwidth_of(site))
  Exits { basis, sites, bandwidths, positions, leaf_size, leaf_count, trees }
}

// Call this whenever a site has been given a seat.
pub fn Exits.note(edit self, plan: Plan, site: Size) {
  from = plan.satellite_of(site) else return
  enter(edit @trees[from], plan, @basis, site, @positions[site] / @leaf_size, @leaf_count)
}

inline fn Exits.exact_key(self, plan: Plan, site: Size, from: Size, to: Size, hopeful: Key) -> Key {
  falls_short =
    (hopeful & needs_dish) == 0 and not dish_will_do(plan.survey, @basis, site, from, to)
  if falls_short { hopeful | needs_dish } else { hopeful }
}

// Whether a site of group 1 would take a seat ahead of a held one that's waiting for it. The next
// plan would put the held one in group 1 in its place, and so cut it off.
inline fn would_be_cut_off(plan: Plan, site: Size, to: Size, waiting: Size?) -> Bool {
  waiting is some(held)
    and plan.groups.home_of(held) == u32(to)
    and plan.groups.of(site) == :kept
    and waitlist.comes_after(plan, site, held)
}

// How much has to be freed on a satellite, and who may be asked to leave it.
pub data Need {
  satellite: Size,
  units: Int,
  most_trouble: Trouble = any_trouble,
  waiting: Size? = none,  // A held site whose own satellite has room just for the moment.
}

// Returns a need that any move meets, however little it frees.
pub fn Need.in_part(self) -> Need { Need { ..self, units: 1 } }

// Returns each move that a site of the need's satellite could make to another with room.
pub fn Exits.of(self, plan: Plan, site: Size, need: Need) -> List<Exit> {
  from = need.satellite
  plan.with_room(plan.bandwidth_of(site)).filter_map(to => {
    if would_be_cut_off(plan, site, to, need.waiting) { return none }
    hopeful = try hopeful_key(plan, @basis, site, from, to)
    Exit { key: @exact_key(plan, site, from, to, hopeful), to }
  })
}

fn Exits.search_leaf(self, plan: Plan, need: Need, to: Size, first: Size, edit best: Key) -> Key {
  var lowest = nobody
  for at in first..min(first + @leaf_size, @sites.size) {
    site = @sites[at]
    if plan.satellite_of(site) != need.satellite { continue }

    var key = hopeful_key(plan, @basis, site, need.satellite, to) else continue
    if key < best
        and need.units <= @bandwidths[at] <= plan.room[to]
        and not would_be_cut_off(plan, site, to, need.waiting) {
      key = @exact_key(plan, site, need.satellite, to, key)
      best = min(best, key)
    }

    lowest = min(lowest, key)
  }

  lowest
}

// Lowers `best` to the key of any better site below a node, which covers `size` sites from `first`.
fn Exits.search(
  edit self,
  plan: Plan,
  need: Need,
  to: Size,
  node: Size,
  first: Size,
  size: Size,
  edit best: Key,
) {
  (from, least) = (need.satellite, need.units)
  if @trees[from][to][node] >= best { return }
  if @bandwidths[first] > plan.room[to] or @bandwidths[min(first + size, @sites.size) - 1] < least {
    return
  }

  if node >= @leaf_count {
    @trees[from][to][node] = @search_leaf(plan, need, to, first, edit best)
    return
  }

  (left, half) = (2 * node, size / 2)
  sooner = Int(@trees[from][to][left + 1] < @trees[from][to][left])
  for side in [sooner, 1 - sooner] {
    @search(plan, need, to, left + side, first + side * half, half, edit best)
  }

  @trees[from][to][node] = min(@trees[from][to][left], @trees[from][to][left + 1])
}

// Returns the best move to one satellite that meets a need alone, if its key is below `bound`.
inline fn Exits.best_to(edit self, plan: Plan, need: Need, to: Size, bound: Key) -> Exit? {
  if plan.room[to] < need.units or @trees[need.satellite][to].is_empty() { return none }

  var best = bound
  @search(plan, need, to, node: 1, first: 0, size: @leaf_count * @leaf_size, edit best)
  if best < bound { Exit { key: best, to } } else { none }
}

// Whether any site could make a move between two satellites.
pub fn Exits.has_move(edit self, plan: Plan, from: Size, to: Size) -> Bool {
  @best_to(plan, Need { satellite: from, units: 1 }, to, bound: nobody) is not none
}

// Whether the room that a satellite's sites could move to adds up to this much.
pub fn Exits.has_room_for(edit self, plan: Plan, from: Size, units: Int) -> Bool {
  var missing = units
  for to in 0..@trees.size {
    if missing > 0 and @has_move(plan, from, to) { missing -= plan.room[to] }
  }

  missing <= 0
}

// Returns the best move to a satellite with room that meets a need alone.
pub fn Exits.best(edit self, plan: Plan, need: Need) -> Exit? {
  var bound = (need.most_trouble + 1) * needs_dish, found: Exit? = none
  for to in 0..@trees.size {
    exit = @best_to(plan, need, to, bound) else continue
    (bound, found) = (exit.key, exit)
  }

  found
}
