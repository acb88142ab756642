// Makes room for a site on a full satellite, by moving other sites to their other satellites, which
// may have to make room in turn. If all sites need the same bandwidth, this is the search for an
// augmenting path, and connects as many as any plan could.
import cpu/simd512
import ./grades { group_size }
import ./movers { Movers, Way, no_way }
import ./plan { Plan }
import ./survey { Survey }

data Move { site: Size, from: Size, to: Size }

const open: Way = Int.min_value()

pub type Reshuffler {
  movers: Movers,

  // Sites come in order of bandwidth, so where room couldn't be made for one, it isn't tried again.
  is_packed: List<Bool>,

  // `no_way` for each satellite that the current search has closed, because it's making room there
  // or has given up on it, and `open` for the rest. Those that fill out the last group stay closed.
  floors: List<[Way; group_size]>,

  // The current search's moves.
  moves: List<Move> = [],
}

pub fn Reshuffler.new(survey: Survey) -> Reshuffler {
  count = survey.beams.size
  var reshuffler = Reshuffler {
    movers: Movers(survey),
    is_packed: List.filled(count, false),
    floors: List.filled(count.ceil_div(group_size), [no_way; group_size]),
  }

  for satellite in 0..count { reshuffler.set_floor(satellite, open) }
  reshuffler
}

inline fn Reshuffler.floor(self, satellite: Size) -> Way {
  @floors[satellite / group_size][satellite % group_size]
}

inline fn Reshuffler.set_floor(edit self, satellite: Size, floor: Way) {
  @floors[satellite / group_size][satellite % group_size] = floor
}

// Puts a site that has no satellite on one that has room.
pub inline fn Reshuffler.connect(
  edit self,
  survey: Survey,
  edit plan: Plan,
  site: Size,
  satellite: Size,
) {
  plan.assign(survey, site, satellite)
  @movers.add(plan.grades, site, satellite)
}

inline fn Reshuffler.move(edit self, survey: Survey, edit plan: Plan, move: Move) {
  plan.assign(survey, move.site, move.to)
  @movers.remove(plan, move.site, move.from)
  @movers.add(plan.grades, move.site, move.to)
}

inline fn Reshuffler.move_for(self, from: Size, way: Way) -> Move {
  to = @movers.destination(from, way)
  Move { site: @movers.site(from, to), from, to }
}

// Returns a move off a satellite that has room at its other end, making that room if it has to.
inline fn Reshuffler.find_move(edit self, survey: Survey, edit plan: Plan, from: Size) -> Move? {
  var best = no_way
  plan.each_with_room(to => {
    way = max(@movers.way(from, to), @floor(to))
    site = if way < no_way { @movers.site(from, to) } else { 0 }
    best =
      min(best, if survey.network.sites.bandwidth(site) <= plan.room[to] { way } else { no_way })
  })

  if best < no_way { return @move_for(from, best) }

  var way = open
  loop {
    way = @movers.next_way(from, after: way, floors: @floors)
    if way == no_way { return none }

    move = @move_for(from, way)
    if @make_room(survey, edit plan, move.to, survey.network.sites.bandwidth(move.site)) {
      return move
    }
  }
}

// Moves sites off a satellite until it has this much room, and returns whether it got there. The
// satellite is closed meanwhile, so the recursion is no deeper than the number of satellites.
simd fn Reshuffler.make_room(
  edit self,
  survey: Survey,
  edit plan: Plan,
  satellite: Size,
  bandwidth: Int,
) -> Bool {
  simd512.enable()
  if bandwidth > survey.network.satellites[satellite].capacity { return false }

  @set_floor(satellite, no_way)
  while plan.room[satellite] < bandwidth {
    move = @find_move(survey, edit plan, satellite) else return false
    @move(survey, edit plan, move)
    @moves.push(move)
  }

  @set_floor(satellite, open)
  true
}

// Returns the satellite that isn't known to be packed and gives a site its smallest dish.
fn Reshuffler.next_choice(self, survey: Survey, plan: Plan, site: Size, after: Int) -> Int? {
  var best = grades.weak_grade(survey) << 32
  for satellite, is_packed in @is_packed {
    if is_packed { continue }
    choice = (plan.grades.get(site, satellite) << 32) | satellite
    if choice > after { best = min(best, choice) }
  }

  if best < grades.weak_grade(survey) << 32 { best } else { none }
}

// Returns a satellite that a site can use, after making room for it there. If it returns none,
// every site is back where it was.
pub fn Reshuffler.make_room_for(edit self, survey: Survey, edit plan: Plan, site: Size) -> Size? {
  var choice = -1
  loop {
    choice = try @next_choice(survey, plan, site, after: choice)
    satellite = choice & 0xffff_ffff
    for other in 0..@is_packed.size { @set_floor(other, open) }
    @moves.clear()
    if @make_room(survey, edit plan, satellite, survey.network.sites.bandwidth(site)) {
      return satellite
    }

    while @moves.pop() is some(made) {
      @move(survey, edit plan, Move { site: made.site, from: made.to, to: made.from })
    }

    // The search failed on each satellite that's still closed, for no more bandwidth than this.
    for other in 0..@is_packed.size {
      if @floor(other) == no_way { @is_packed[other] = true }
    }
  }
}
