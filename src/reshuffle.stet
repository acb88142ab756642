// Makes room for a site on a full satellite, by moving other sites to their other satellites, which
// may have to make room in turn. If all sites need the same bandwidth, this is the search for an
// augmenting path, and connects as many as any plan could.
import cpu/simd512
import ./grades { RowShape, group_size }
import ./movers { Move, Movers }
import ./plan { Plan }

const open = i32.min_value()
const closed = i32.max_value()

// It only moves the sites that it connected, which are of one group. `n` is the number of groups in
// a band of satellites.
pub type Reshuffler<n> {
  movers: Movers<n>,
  capacities: List<Int>,  // What the earlier groups left.

  // Sites come in order of bandwidth, so where room couldn't be made for one, it isn't tried again.
  is_packed: List<Bool>,

  // A satellite is closed if the current search is making room on it, or has given up on it. So are
  // the places that fill out the last band.
  states: List<i32>,
  closings: List<Size> = [],  // The satellites that are closed, in the order that they were.

  // The current search's moves.
  moves: List<Move> = [],
}

pub fn Reshuffler.new<n>(plan: Plan) -> Reshuffler<n> {
  survey = plan.survey
  var states = List.filled(survey.beams.size, open)
  states.grow_to(RowShape(survey).groups * group_size, closed)
  Reshuffler {
    movers: Movers.new<n>(survey),
    capacities: plan.room,
    is_packed: List.filled(survey.beams.size, false),
    states,
  }
}

// Puts a site that has no satellite on one that has room.
pub inline fn Reshuffler.connect(edit self, edit plan: Plan, site: u32, satellite: Size) {
  plan.assign(site, satellite)
  @movers.add(plan.grades, site, satellite)
}

inline fn Reshuffler.move(edit self, edit plan: Plan, move: Move) {
  plan.assign(move.site, move.to)
  @movers.remove(plan, move.site, move.from)
  @movers.prepare_next(plan, move.from, move.to)
  @movers.add(plan.grades, move.site, move.to)
}

// Returns a move off a satellite that has room at its other end, making that room if it has to.
inline fn Reshuffler.find_move(edit self, edit plan: Plan, from: Size) -> Move? {
  var way = movers.before_all_ways
  loop {
    way = try @movers.next_way(from, after: way, closed: @states, room: plan.room)
    move = @movers.move_for(from, way)
    bandwidth = plan.bandwidth_of(move.site)
    if movers.is_direct(way) {
      if bandwidth <= plan.room[move.to] { return move }
    } else if @make_room(edit plan, move.to, bandwidth) {
      return move
    }
  }
}

// Opens all but the first `count` of the satellites that are closed.
inline fn Reshuffler.reopen(edit self, count: Size) {
  for satellite in @closings[count..] { @states[satellite] = open }
  @closings.truncate(count)
}

// Moves sites off a satellite until it has this much room, and returns whether it got there. The
// satellite is closed meanwhile, so the recursion is no deeper than the number of satellites.
simd fn Reshuffler.make_room(edit self, edit plan: Plan, satellite: Size, bandwidth: Int) -> Bool {
  simd512.enable()
  if bandwidth > @capacities[satellite] { return false }

  closed_before = @closings.size
  @closings.push(satellite)
  @states[satellite] = closed
  while plan.room[satellite] < bandwidth {
    move = @find_move(edit plan, satellite) else return false
    @move(edit plan, move)
    @moves.push(move)
  }

  // Any that were given up on meanwhile may only have lacked a way through this one.
  @reopen(closed_before)
  true
}

// Returns the satellite that isn't known to be packed and gives a site its smallest dish.
fn Reshuffler.next_choice(self, plan: Plan, site: Size, after: Int) -> Int? {
  var best = grades.weak_grade(plan.survey) << 32
  for satellite, is_packed in @is_packed {
    if is_packed { continue }
    choice = (plan.grades.get(site, satellite) << 32) | satellite
    if choice > after { best = min(best, choice) }
  }

  if best < grades.weak_grade(plan.survey) << 32 { best } else { none }
}

// Returns a satellite that a site can use, after making room for it there. If it returns none,
// every site is back where it was.
pub simd fn Reshuffler.make_room_for(edit self, edit plan: Plan, site: Size) -> Size? {
  simd512.enable()
  var choice = -1
  loop {
    choice = try @next_choice(plan, site, after: choice)
    satellite = choice & 0xffff_ffff
    @moves.clear()
    if @make_room(edit plan, satellite, plan.bandwidth_of(site)) { return satellite }

    while @moves.pop() is some(made) {
      @move(edit plan, Move { site: made.site, from: made.to, to: made.from })
    }

    // The search failed on each satellite that's still closed, for no more bandwidth than this.
    for other in @closings { @is_packed[other] = true }
    @reopen(0)
  }
}
