// Finds the site that should move off a satellite, without looking at all of its sites. Thousands
// of new branches may each need such a move, among half a million that are installed.
//
// Each two satellites have a tree over the sites in order of bandwidth. No site below a node has a
// lower key for that move than the node does. So a site that leaves needs no update, and a search
// corrects the nodes that it visits.
import ./groups
import ./needs { Need }
import ./plan { Plan }
import ./ranking { Exit, Key, Ranking, nobody }

pub type Exits<R: Ranking> {
  ranked_as: R,
  sites: List<u32>,       // From the least bandwidth up.
  bandwidths: List<Int>,  // Of those.
  positions: List<u32>,   // By site, where it is among those.
  leaf_size: Size,
  leaf_count: Size,

  // By the satellite that's left, and then the other. The root is at 1, and a tree is empty until a
  // site could make its move.
  trees: List<List<List<Key>>>,
}

// Enters a site at a leaf of each tree of its satellite.
fn enter<R: Ranking>(
  edit trees: [List<Key>],
  plan: Plan,
  ranked_as: R,
  site: Size,
  leaf: Size,
  leaf_count: Size,
) {
  from = plan.satellite_of(site) else return
  for to, edit tree in trees {
    key = ranking.least_key(ranked_as, plan, site, from, to) else continue
    if tree.is_empty() { tree.grow_to(2 * leaf_count, nobody) }

    var node = leaf_count + leaf
    while node > 0 and tree[node] > key {
      tree[node] = key
      node /= 2
    }
  }
}

pub fn Exits.new<R: Ranking>(plan: Plan, take ranked_as: R) -> Exits<R> {
  (sites, count) = (groups.by_bandwidth(plan.survey), plan.survey.satellite_count())
  var positions = List.filled(sites.size, u32(0)), seated = List.filled(count, List<u32>())
  for position, site in sites {
    positions[site] = u32(position)
    if plan.satellite_of(site) is some(own) { seated[own].push(u32(position)) }
  }

  // A leaf then has about eight sites of each satellite.
  leaf_size = 8 * max(count, 1)
  leaf_count = 1 << (sites.size / leaf_size).bit_width()
  var trees = List.filled(count, List.filled(count, List<Key>()))
  trees.parallel_each((from, edit own) => {
    for position in seated[from] {
      enter(edit own, plan, ranked_as, sites[position], position / leaf_size, leaf_count)
    }
  })

  bandwidths = sites.map(site => plan.bandwidth_of(site))
  Exits { ranked_as, sites, bandwidths, positions, leaf_size, leaf_count, trees }
}

// Call this whenever a site has been given a seat.
pub fn Exits.note(edit self, plan: Plan, site: Size) {
  from = plan.satellite_of(site) else return
  enter(edit @trees[from], plan, @ranked_as, site, @positions[site] / @leaf_size, @leaf_count)
}

// Returns each move that a site of the need's satellite could make to another with room.
pub fn Exits.of(self, plan: Plan, site: Size, need: Need) -> List<Exit> {
  from = need.satellite
  plan.with_room(plan.bandwidth_of(site)).filter_map(to => {
    if not need.allows(plan, site, to) { return none }
    least = try ranking.least_key(@ranked_as, plan, site, from, to)
    Exit { key: ranking.exact_key(@ranked_as, plan, site, from, to, least), to }
  })
}

fn Exits.search_leaf(self, plan: Plan, need: Need, to: Size, first: Size, edit best: Key) -> Key {
  var lowest = nobody
  for at in first..min(first + @leaf_size, @sites.size) {
    site = @sites[at]
    if plan.satellite_of(site) != need.satellite { continue }

    var key = ranking.least_key(@ranked_as, plan, site, need.satellite, to) else continue
    if key < best
        and need.units <= @bandwidths[at] <= plan.room[to]
        and need.allows(plan, site, to) {
      key = ranking.exact_key(@ranked_as, plan, site, need.satellite, to, key)
      best = min(best, key)
    }

    lowest = min(lowest, key)
  }

  lowest
}

// Lowers `best` to the key of any better site below a node, which covers `size` sites from `first`.
fn Exits.search(
  edit self,
  plan: Plan,
  need: Need,
  to: Size,
  node: Size,
  first: Size,
  size: Size,
  edit best: Key,
) {
  (from, least) = (need.satellite, need.units)
  if @trees[from][to][node] >= best { return }
  if @bandwidths[first] > plan.room[to] or @bandwidths[min(first + size, @sites.size) - 1] < least {
    return
  }

  if node >= @leaf_count {
    @trees[from][to][node] = @search_leaf(plan, need, to, first, edit best)
    return
  }

  (left, half) = (2 * node, size / 2)
  sooner = Int(@trees[from][to][left + 1] < @trees[from][to][left])
  for side in [sooner, 1 - sooner] {
    @search(plan, need, to, left + side, first + side * half, half, edit best)
  }

  @trees[from][to][node] = min(@trees[from][to][left], @trees[from][to][left + 1])
}

// Returns the best move to one satellite that meets a need alone, if its key is below `bound`.
inline fn Exits.best_to(edit self, plan: Plan, need: Need, to: Size, bound: Key) -> Exit? {
  if plan.room[to] < need.units or @trees[need.satellite][to].is_empty() { return none }

  var best = bound
  @search(plan, need, to, node: 1, first: 0, size: @leaf_count * @leaf_size, edit best)
  if best < bound { Exit { key: best, to } } else { none }
}

// Whether any site could make a move between two satellites.
pub fn Exits.has_move(edit self, plan: Plan, from: Size, to: Size) -> Bool {
  @best_to(plan, Need { satellite: from, units: 1 }, to, bound: nobody) is not none
}

// Whether the room that a satellite's sites could move to adds up to this much.
pub fn Exits.has_room_for(edit self, plan: Plan, from: Size, units: Int) -> Bool {
  var missing = units
  for to in 0..@trees.size {
    if missing > 0 and @has_move(plan, from, to) { missing -= plan.room[to] }
  }

  missing <= 0
}

// Returns the best move to a satellite with room that meets a need alone.
pub fn Exits.best(edit self, plan: Plan, need: Need) -> Exit? {
  var bound = ranking.first_key_beyond(need.most_trouble), found: Exit? = none
  for to in 0..@trees.size {
    exit = @best_to(plan, need, to, bound) else continue
    (bound, found) = (exit.key, exit)
  }

  found
}
