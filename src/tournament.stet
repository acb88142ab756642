// A tournament among one satellite's sites, for which of them should move to each other satellite.
//
// The tree covers all the sites, though only the satellite's own take part. A node has a lane for
// each satellite in a band of `n` groups, so a few vector instructions settle all their contests.
// Nodes are only ever used a lane at a time, since the compiler would copy a whole one by way of
// the stack.
import masks
import cpu/simd512
import ./grades { Grades, group_size }
import ./keys { KeyLayout, span_bits }
import ./plan { Plan }

pub type Lanes = [i32; group_size]
const nobody = i32.max_value()

// A leaf has 128 sites, and each node above it has a family of eight. So tier 3 has the spans.
// Tier 4 has the same nodes again by `for_span`, and the winners of all those are `top`.
const leaf_bits = 7
const family_size = 8
const span_tier = 3
const tier_count = 5

// Where each tier starts, in nodes.
pub type TierStarts = [u32; tier_count + 1]

pub fn tier_starts(site_count: Size) -> TierStarts {
  var starts = [u32(0); tier_count + 1]
  for tier in 0..tier_count {
    nodes = site_count.ceil_div(1 << (leaf_bits + 3 * min(tier, span_tier)))
    starts[tier + 1] = starts[tier] + u32(nodes.round_up(family_size))
  }

  starts
}

pub type Tournament<n> {
  pub readonly top: [Lanes; n],
  nodes: List<[Lanes; n]>,
  starts: TierStarts,
  satellite: u32,
  first_group: u32,
}

pub fn Tournament.new<n>(site_count: Size, satellite: Size, band: Size) -> Tournament<n> {
  (starts, empty) = (tier_starts(site_count), [[nobody; group_size]; n])
  Tournament {
    top: empty,
    nodes: List.filled(starts[tier_count], empty),
    starts,
    satellite: u32(satellite),
    first_group: u32(band * n),
  }
}

inline fn Tournament.node_of(self, site: Size, tier: Size) -> Size {
  Int(@starts[tier]) + (site >> (leaf_bits + 3 * min(tier, span_tier)))
}

// Returns the site that has a lane's top key.
pub inline fn Tournament.winner(self, layout: KeyLayout, group: Size, k: Size) -> Size {
  span = layout.position_in(@top[group][k])
  (span << span_bits) | layout.position_in(@nodes[Int(@starts[span_tier]) + span][group][k])
}

// Lowers each lane to a site's key, where its row of grades has one digit.
inline fn Tournament.enter_row(
  self,
  edit best: [Lanes; n],
  layout: KeyLayout,
  table: Grades,
  site: u32,
) {
  first = Int(site) * table.shape.groups
  own = (table.words[first + @satellite / group_size] >> (@satellite % group_size * 4)) & 15
  offset = layout.low_bits(site) -% layout.first_sizes[own]
  words = table.words[first + @first_group..first + @first_group + n]
  for group in 0..n {
    for k in 0..group_size {
      best[group][k] =
        min(best[group][k], layout.first_sizes[(words[group] >> (4 * k)) & 15] +% offset)
    }
  }
}

// Lowers each lane of a site's leaf to its key, for a row of any number of digits.
fn Tournament.enter_slowly(edit self, layout: KeyLayout, table: Grades, site: Size) {
  offset = layout.low_bits(site) - layout.sizes[table.get(site, @satellite)]
  for lane in 0..n * group_size {
    edit key = @nodes[site >> leaf_bits][lane / group_size][lane % group_size]
    key = min(key, layout.sizes[table.get(site, Int(@first_group) * group_size + lane)] + offset)
  }
}

// Enters a site that has come to the satellite.
pub simd fn Tournament.add(edit self, layout: KeyLayout, table: Grades, site: u32) {
  simd512.enable()
  if table.shape.digits > 1 {
    @enter_slowly(layout, table, site)
    return @replay(layout, site)
  }

  var keys = [[i32(0); group_size]; n]
  for group in 0..n {
    for k in 0..group_size { keys[group][k] = nobody }
  }

  @enter_row(edit keys, layout, table, site)
  for tier in 0..=span_tier {
    at = @node_of(site, tier)
    for group in 0..n {
      for k in 0..group_size {
        @nodes[at][group][k] = min(@nodes[at][group][k], keys[group][k])
      }
    }
  }

  at = @node_of(site, span_tier + 1)
  for group in 0..n {
    for k in 0..group_size {
      key = layout.for_span(keys[group][k], site >> span_bits)
      @nodes[at][group][k] = min(@nodes[at][group][k], key)
      @top[group][k] = min(@top[group][k], key)
    }
  }
}

// Visits the satellite's sites in the same leaf as a site, apart from those of earlier groups.
inline fn Tournament.each_rival(self, plan: Plan, site: u32, visit: fn(u32)) {
  first = site >> leaf_bits << leaf_bits
  var (low, high) = plan.sites_on(@satellite, first)
  for _ in 0..low.count_ones() + high.count_ones() {
    in_high = 0 -% u64(low == 0)
    rival = first
      +% u32.wrap(masks.first_set_bit(low))
      +% u32.wrap(u64(masks.first_set_bit(high)) & in_high)
    if plan.groups.of(rival) == plan.groups.of(site) { visit(rival) }
    high &= high +% in_high
    low = masks.clear_first_set_bit(low)
  }
}

// Starts fetching the rows that `remove` would read for a site, as it spends most of its time
// waiting for those. A loop with a fixed count costs less than one that stops at the last.
pub inline fn Tournament.prepare_to_remove(self, plan: Plan, site: u32) {
  first = site >> leaf_bits << leaf_bits
  var (low, high) = plan.sites_on(@satellite, first)
  for _ in 0..4 {
    plan.grades.words.prefetch((first + masks.first_set_bit(low)) *% plan.grades.shape.groups)
    plan.grades.words.prefetch((first + 64 + masks.first_set_bit(high)) *% plan.grades.shape.groups)
    (low, high) = (masks.clear_first_set_bit(low), masks.clear_first_set_bit(high))
  }
}

// Replays the contests that a site was in, after the plan has taken it off the satellite.
pub simd fn Tournament.remove(edit self, layout: KeyLayout, plan: Plan, site: u32) {
  simd512.enable()

  // The leaf's family comes from memory at the same time as its sites' rows.
  family = Int(site >> leaf_bits) & -family_size
  for member in 0..family_size { @nodes.prefetch(family + member) }

  var best = [[i32(0); group_size]; n]
  for group in 0..n {
    for k in 0..group_size { best[group][k] = nobody }
  }

  if plan.grades.shape.digits == 1 {
    @each_rival(plan, site, rival => @enter_row(edit best, layout, plan.grades, rival))
  }

  for group in 0..n {
    for k in 0..group_size { @nodes[site >> leaf_bits][group][k] = best[group][k] }
  }

  if plan.grades.shape.digits > 1 { @refill_slowly(layout, plan, site) }
  @replay(layout, site)
}

fn Tournament.refill_slowly(edit self, layout: KeyLayout, plan: Plan, site: u32) {
  var rivals = List<u32>()
  @each_rival(plan, site, rival => rivals.push(rival))
  for rival in rivals { @enter_slowly(layout, plan.grades, rival) }
}

inline fn least<n>(family: [[Lanes; n]], group: Size, k: Size) -> i32 {
  require family.size == family_size

  low = min(
    min(family[0][group][k], family[1][group][k]),
    min(family[2][group][k], family[3][group][k]),
  )
  high = min(
    min(family[4][group][k], family[5][group][k]),
    min(family[6][group][k], family[7][group][k]),
  )
  min(low, high)
}

// Works out each node above a site's leaf again.
inline fn Tournament.replay(edit self, layout: KeyLayout, site: u32) {
  var best = [[i32(0); group_size]; n]
  for tier in 0..span_tier {
    (first, parent) = (@node_of(site, tier) & -family_size, @node_of(site, tier + 1))
    family = @nodes[first..first + family_size]
    for group in 0..n {
      for k in 0..group_size { best[group][k] = least<n>(family, group, k) }
    }

    for group in 0..n {
      for k in 0..group_size { @nodes[parent][group][k] = best[group][k] }
    }
  }

  at = @node_of(site, span_tier + 1)
  for group in 0..n {
    for k in 0..group_size {
      @nodes[at][group][k] = layout.for_span(best[group][k], site >> span_bits)
      best[group][k] = nobody
    }
  }

  for first in Int(@starts[span_tier + 1])..@nodes.size by family_size {
    family = @nodes[first..first + family_size]
    for group in 0..n {
      for k in 0..group_size {
        best[group][k] = min(best[group][k], least<n>(family, group, k))
      }
    }
  }

  for group in 0..n {
    for k in 0..group_size { @top[group][k] = best[group][k] }
  }
}
