// For each two satellites, the site on the first that should move to the second before any other:
// the one whose dish would grow least, and then the one that's listed first.
//
// A satellite has a tournament tree over all the sites, in which only its own take part. Each node
// has a lane for every other satellite, so a few vector instructions settle all their contests.
import hint
import masks
import cpu/simd512
import ./grades { Grades, group_size }
import ./plan { Plan }
import ./survey { Survey }

// A key has the growth in centimeters in its high half, and in its low half what breaks a tie.
type Lanes = [i32; group_size]

const half = 16
const low_half: i32 = 0xffff

// A dish is at most 10,000 cm, and a link that can't be used counts as one of 30,000. So from this
// key up, there's no site that can move.
const unusable: i32 = 30_000 << half
const no_mover: i32 = 20_000 << half

// A leaf has 128 sites, and each node above it has a family of eight. After three tiers of those a
// node has a span of 65,536 sites, which is as many as half a key can tell apart.
const leaf_bits = 7
const tiers = 3
type Family = [Lanes; 8]

// Each list but the last has an item for each group of satellites, in each of its places.
type Tree {
  families: List<Family> = [],
  spans: List<Lanes> = [],
  tops: List<Lanes> = [],   // The winners of all the spans, with the span in the low half.
  ranks: List<Lanes> = [],  // Each satellite's position in `ranked`, or -1 until it has one.

  // The satellites in the order that a site here could first have moved to them.
  ranked: List<u32> = [],
}

pub type Movers {
  trees: List<Tree>,  // By satellite. One is empty until it has had a site.
  groups: Size,
  tier_starts: [Size; tiers + 1],  // In families.
  span_count: Size,
  sizes: List<i32>,  // By grade, as the high half of a key. There are at least 16.
}

pub fn Movers.new(survey: Survey) -> Movers {
  var tier_starts: [Size; tiers + 1] = [0; tiers + 1]
  var nodes = survey.network.sites.count().ceil_div(1 << leaf_bits)
  for tier in 0..tiers {
    nodes = nodes.ceil_div(8)
    tier_starts[tier + 1] = tier_starts[tier] + nodes
  }

  var sizes = survey.diameters.map(diameter => i32(diameter.units << half))
  sizes.grow_to(max(grades.hidden_grade(survey) + 1, 16), unusable)
  Movers {
    trees: List.filled(survey.beams.size, Tree {}),
    groups: survey.beams.size.ceil_div(group_size),
    tier_starts,
    span_count: nodes,
    sizes,
  }
}

fn Movers.plant(edit self, satellite: Size) {
  none_yet = [unusable; group_size]
  @trees[satellite] = Tree {
    families: List.filled(@tier_starts[tiers] * @groups, [none_yet; 8]),
    spans: List.filled(@span_count * @groups, none_yet),
    tops: List.filled(@groups, none_yet),
    ranks: List.filled(@groups, [i32(0); group_size]),
  }

  for other in 0..@trees.size {
    @trees[satellite].ranks[other / group_size][other % group_size] = -1
  }
}

inline fn lower(edit lanes: Lanes, other: Lanes) {
  for k in 0..group_size { lanes[k] = min(lanes[k], other[k]) }
}

// Returns what has to be added to the size of a dish elsewhere to make a site's key.
inline fn key_offset(sizes: [i32], table: Grades, site: Size, satellite: Size) -> i32 {
  i32(site & 0xffff) - sizes[table.get(site, satellite)]
}

inline fn keys_of(sizes: [i32], table: Grades, site: Size, group: Size, offset: i32) -> Lanes {
  var keys = [i32(0); group_size]
  if table.shape.digits == 1 {
    var first_sizes = [i32(0); 16]
    first_sizes.copy_from(sizes[..16])
    word = table.words[site * table.shape.groups + group]
    for k in 0..group_size { keys[k] = first_sizes[(word >> (4 * k)) & 15] +% offset }
  } else {
    for k in 0..group_size {
      keys[k] = sizes[table.get(site, group * group_size + k)] + offset
    }
  }

  keys
}

inline fn tagged(keys: Lanes, span: Size) -> Lanes {
  var result = keys
  for k in 0..group_size { result[k] = (keys[k] & ~low_half) | i32.wrap(span) }
  result
}

// Enters a site that has come to a satellite.
pub simd fn Movers.add(edit self, table: Grades, site: Size, satellite: Size) {
  simd512.enable()
  if @trees[satellite].tops.is_empty() { @plant(satellite) }

  edit tree = @trees[satellite]
  offset = key_offset(@sizes, table, site, satellite)
  for group in 0..@groups {
    keys = keys_of(@sizes, table, site, group, offset)
    for tier in 0..tiers {
      node = site >> (leaf_bits + 3 * tier)
      lower(
        edit tree.families[(@tier_starts[tier] + (node >> 3)) * @groups + group][node & 7],
        keys,
      )
    }

    lower(edit tree.spans[(site >> half) * @groups + group], keys)
    lower(edit tree.tops[group], tagged(keys, site >> half))

    ranks = tree.ranks[group]
    var unranked: i32 = 0
    for k in 0..group_size {
      unranked |= if keys[k] < no_mover { ranks[k] } else { 0 }
    }

    if unranked < 0 { tree.rank_new(group) }
  }
}

fn Tree.rank_new(edit self, group: Size) {
  hint.no_inline()
  for k in 0..group_size {
    if @tops[group][k] < no_mover and @ranks[group][k] < 0 {
      @ranks[group][k] = i32(@ranked.size)
      @ranked.push(u32(group * group_size + k))
    }
  }
}

// Replays the contests that a site was in, after the plan has taken it off a satellite.
pub simd fn Movers.remove(edit self, plan: Plan, site: Size, satellite: Size) {
  simd512.enable()
  edit tree = @trees[satellite]
  leaf = site >> leaf_bits
  edit leaves = tree.families[(leaf >> 3) * @groups..][..@groups]
  for edit family in leaves { family[leaf & 7] = [unusable; group_size] }

  first = leaf << leaf_bits
  var low = plan.sites_on(satellite, first), high = plan.sites_on(satellite, first + 64)
  while (low | high) != 0 {
    member = first
      + if low != 0 { masks.first_set_bit(low) } else { 64 + masks.first_set_bit(high) }
    high &= high -% u64(low == 0)
    low = masks.clear_first_set_bit(low)

    offset = key_offset(@sizes, plan.grades, member, satellite)
    for group, edit family in leaves {
      lower(edit family[leaf & 7], keys_of(@sizes, plan.grades, member, group, offset))
    }
  }

  for group in 0..@groups {
    var best = best_of(tree.families[(leaf >> 3) * @groups + group])
    for tier in 1..tiers {
      node = leaf >> (3 * tier)
      edit family = tree.families[(@tier_starts[tier] + (node >> 3)) * @groups + group]
      family[node & 7] = best
      best = best_of(family)
    }

    tree.spans[(site >> half) * @groups + group] = best
    var top = [unusable; group_size]
    for span in 0..@span_count {
      lower(edit top, tagged(tree.spans[span * @groups + group], span))
    }

    tree.tops[group] = top
  }
}

inline fn best_of(family: Family) -> Lanes {
  var best = family[0]
  for member in 1..8 { lower(edit best, family[member]) }
  best
}

// A way off a satellite, by the first site that can move to some other one. A lower way has a dish
// that grows less, or else leads to a satellite that was ranked earlier.
pub type Way = Int

pub const no_way: Way = Int(no_mover) << half

inline fn way_of(top: i32, rank: i32) -> Way { (Int(top >> half) << 32) | Int(u32.wrap(rank)) }

// Returns at least `no_way` if no site can move.
pub inline fn Movers.way(self, from: Size, to: Size) -> Way {
  (tree, group, k) = (@trees[from], to / group_size, to % group_size)
  way_of(tree.tops[group][k], tree.ranks[group][k])
}

// Returns the site that would move, which is any site at all if none can.
pub inline fn Movers.site(self, from: Size, to: Size) -> Size {
  (tree, group, k) = (@trees[from], to / group_size, to % group_size)
  span = Int(tree.tops[group][k] & low_half)
  (span << half) | Int(tree.spans[span * @groups + group][k] & low_half)
}

pub inline fn Movers.destination(self, from: Size, way: Way) -> Size {
  @trees[from].ranked[way & 0xffff_ffff]
}

// Returns the first way above `after`. Each satellite's item of `floors` is the least way that it
// may have, so `no_way` there rules it out.
pub inline fn Movers.next_way(self, from: Size, after: Way, floors: [[Way; group_size]]) -> Way {
  tree = @trees[from]
  var best = [no_way; group_size]
  for group, tops in tree.tops {
    (ranks, least) = (tree.ranks[group], floors[group])
    for k in 0..group_size {
      way = max(way_of(tops[k], ranks[k]), least[k])
      best[k] = min(best[k], if way > after { way } else { no_way })
    }
  }

  var first = no_way
  for k in 0..group_size { first = min(first, best[k]) }
  first
}
