// For each two satellites, the site on the first that should move to the second before any other:
// the one whose dish would grow least, and then the one that's listed first.
import ./grades { Grades, group_size }
import ./keys { KeyLayout, span_bits }
import ./plan { Plan }
import ./survey { Survey }
import ./tournament { Lanes, Tournament }

// A band is `n` groups of the satellites that a site could move to.
type Band<n> {
  tournament: Tournament<n>,
  ranks: [Lanes; n],  // Each one's position in `ranked`, or -1 until it has one.
}

type Roster<n> {
  bands: List<Band<n>> = [],  // There are none until the satellite has had a site.
  ranked: List<u32> = [],     // The satellites, in the order that a site could first move to them.
}

pub type Movers<n> { layout: KeyLayout, rosters: List<Roster<n>> }

pub fn Movers.new<n>(survey: Survey) -> Movers<n> {
  Movers { layout: KeyLayout(survey), rosters: List.filled(survey.beams.size, Roster<n> {}) }
}

fn Movers.start_roster(edit self, satellite: Size) {
  for band in 0..@rosters.size.ceil_div(n * group_size) {
    // The lanes past the last satellite never need a rank.
    var ranks = [[i32(0); group_size]; n]
    for lane in 0..min(n * group_size, @rosters.size - band * n * group_size) {
      ranks[lane / group_size][lane % group_size] = -1
    }

    tournament = Tournament.new<n>(@layout.hints.size, satellite, band)
    @rosters[satellite].bands.push(Band { tournament, ranks })
  }
}

// Enters a site that has come to a satellite.
pub inline fn Movers.add(edit self, table: Grades, site: u32, satellite: Size) {
  if @rosters[satellite].bands.is_empty() { @start_roster(satellite) }

  edit roster = @rosters[satellite]
  for at in 0..roster.bands.size {
    roster.bands[at].tournament.add(@layout, table, site)
    if roster.bands[at].needs_ranks(@layout.no_mover) { roster.rank(at, @layout.no_mover) }
  }
}

inline fn Band.needs_ranks(self, no_mover: i32) -> Bool {
  var ranks = [i32(0); group_size]
  for group in 0..n {
    for k in 0..group_size {
      ranks[k] |= if @tournament.top[group][k] < no_mover { @ranks[group][k] } else { 0 }
    }
  }

  var unranked: u8 = 0
  for k in 0..group_size {
    unranked |= if ranks[k] < 0 { u8(1) << k } else { 0 }
  }

  unranked != 0
}

fn Roster.rank(edit self, at: Size, no_mover: i32) {
  for lane in 0..n * group_size {
    (group, k) = (lane / group_size, lane % group_size)
    if @bands[at].tournament.top[group][k] < no_mover and @bands[at].ranks[group][k] < 0 {
      @bands[at].ranks[group][k] = i32(@ranked.size)
      @ranked.push(u32(at * n * group_size + lane))
    }
  }
}

// Withdraws a site, after the plan has taken it off a satellite.
pub inline fn Movers.remove(edit self, plan: Plan, site: u32, satellite: Size) {
  edit bands = @rosters[satellite].bands
  for at in 0..bands.size { bands[at].tournament.remove(@layout, plan, site) }
}

// A move is usually followed by another between the same satellites.
pub inline fn Movers.prepare_next(self, plan: Plan, from: Size, to: Size) {
  (band, group, k) = (to / (n * group_size), to / group_size % n, to % group_size)
  tournament = @rosters[from].bands[band].tournament
  if tournament.top[group][k] < @layout.no_mover {
    tournament.prepare_to_remove(plan, u32(tournament.winner(@layout, group, k)))
  }
}

// A way off a satellite, by the first site that can move to some other one. Ways are in order of
// how much the dish grows, and then of the other satellite's rank. Each way that may have room at
// its other end also comes a second time, ahead of all those, as a direct way.
pub type Way = Int

pub const before_all_ways: Way = Int.min_value()
const no_way: Way = Int.max_value()
const direct_lead: Way = 1 << 56

pub inline fn is_direct(way: Way) -> Bool { way < -direct_lead / 2 }

// `closed` has `i32.max_value()` for each satellite that's ruled out, and `i32.min_value()` for the
// rest. Both that and `room` cover whole bands.
pub inline fn Movers.next_way(self, from: Size, after: Way, closed: [i32], room: [Int]) -> Way? {
  (hint_bits, hint_shift, no_mover) = (@layout.hint_bits, @layout.hint_shift, @layout.no_mover)
  var best = [no_way; group_size]
  for at, band in @rosters[from].bands {
    (first, end) = (at * n * group_size, (at + 1) * n * group_size)
    (floors, rooms) = (closed[first..end], room[first..end])
    for group in 0..n {
      for k in 0..group_size {
        top = Int(max(band.tournament.top[group][k], floors[group * group_size + k]))
        way = ((top >> (span_bits + hint_bits)) << 32) | Int(u32.wrap(band.ranks[group][k]))
        may_fit = (top & ((1 << hint_bits) - 1)) < rooms[group * group_size + k] >> hint_shift
        earliest = if may_fit & (way - direct_lead > after) { way - direct_lead } else { way }
        best[k] =
          min(best[k], if (top < no_mover) & (earliest > after) { earliest } else { no_way })
      }
    }
  }

  var first = no_way
  for k in 0..group_size { first = min(first, best[k]) }
  if first == no_way { none } else { first }
}

pub data Move { site: u32, from: u32, to: u32 }

pub inline fn Movers.move_for(self, from: Size, way: Way) -> Move {
  to = @rosters[from].ranked[way & 0xffff_ffff]
  (band, group, k) = (to / (n * group_size), to / group_size % n, to % group_size)
  site = @rosters[from].bands[band].tournament.winner(@layout, group, k)
  Move { site: u32(site), from: u32(from), to }
}
