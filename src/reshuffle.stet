// Makes room for a site on a full satellite, by moving other sites to their other satellites, which
// may have to make room in turn. If all sites need the same bandwidth, this is the search for an
// augmenting path, and connects as many as any plan could.
import ./plan { Plan }
import ./scenario { Meters }
import ./survey { Survey }

// A site that could move to another satellite, and how much its dish would grow.
data Mover { growth: Meters, site: Size }

fn moves_sooner(a: Mover, b: Mover) -> Bool { (a.growth, a.site) < (b.growth, b.site) }

data Move { site: Size, satellite: Size }

pub type Reshuffler {
  // By the satellite that they're on, and then the one that they could move to. A site that has
  // left stays listed until it reaches the top.
  movers: List<Map<Size, Heap<Mover>>>,

  // Sites come in order of bandwidth, so where room couldn't be made for one, it isn't tried again.
  is_packed: List<Bool>,

  // The satellites that the current search is making room on, or has given up on.
  is_closed: List<Bool>,

  // The moves that would undo the current search, last first.
  undo: List<Move> = [],
}

pub fn Reshuffler.new(survey: Survey) -> Reshuffler {
  satellite_count = survey.beams.size
  Reshuffler {
    movers: List.filled_by(satellite_count, _ => Map()),
    is_packed: List.filled(satellite_count, false),
    is_closed: List.filled(satellite_count, false),
  }
}

// Returns the size of the dish that a site would need on a satellite, if it can use it.
fn diameter_on(survey: Survey, plan: Plan, site: Size, satellite: Size) -> Meters? {
  survey.diameters.get(plan.grades.get(site, satellite))
}

// Puts a site on a satellite that has room, and notes where it could go from there.
pub fn Reshuffler.assign(edit self, survey: Survey, edit plan: Plan, site: Size, satellite: Size) {
  plan.assign(survey, site, satellite)
  diameter = diameter_on(survey, plan, site, satellite) else panic("the plan accepted it")
  for other in 0..@movers.size {
    if other == satellite { continue }
    other_diameter = diameter_on(survey, plan, site, other) else continue
    mover = Mover { growth: other_diameter - diameter, site }
    @movers[satellite].get_or_insert(other, Heap<Mover>()).push(mover, moves_sooner)
  }
}

// Returns the best move from a satellite to each open one, starting with the dish that grows least.
fn Reshuffler.ways_out(edit self, plan: Plan, satellite: Size) -> List<Move> {
  var ways = List<(Meters, Move)>()
  for other, edit waiting in @movers[satellite] {
    if @is_closed[other] { continue }
    while waiting.peek() is some(top) and plan.satellite_of(top.site) != satellite {
      waiting.pop(moves_sooner)
    }

    top = waiting.peek() else continue
    ways.push((top.growth, Move { site: top.site, satellite: other }))
  }

  ways.sort_by(((growth, _)) => growth)
  ways.map(((_, way)) => way)
}

// Returns a move off a satellite that has room at its other end, making that room if it has to.
fn Reshuffler.find_move(edit self, survey: Survey, edit plan: Plan, satellite: Size) -> Move? {
  ways = @ways_out(plan, satellite)
  for way in ways {
    if survey.network.sites.bandwidth(way.site) <= plan.room[way.satellite] { return way }
  }

  for way in ways {
    if @is_closed[way.satellite] { continue }
    if @make_room(survey, edit plan, way.satellite, survey.network.sites.bandwidth(way.site)) {
      return way
    }
  }

  none
}

// Moves sites off a satellite until it has this much room, and returns whether it got there. The
// satellite is closed meanwhile, so the recursion is no deeper than the number of satellites.
fn Reshuffler.make_room(
  edit self,
  survey: Survey,
  edit plan: Plan,
  satellite: Size,
  bandwidth: Int,
) -> Bool {
  if bandwidth > survey.network.satellites[satellite].capacity { return false }

  @is_closed[satellite] = true
  while plan.room[satellite] < bandwidth {
    way = @find_move(survey, edit plan, satellite) else return false
    @assign(survey, edit plan, way.site, way.satellite)
    @undo.push(Move { site: way.site, satellite })
  }

  @is_closed[satellite] = false
  true
}

// Returns a satellite that a site can use, after making room for it there. If it returns none,
// every site is back where it was.
pub fn Reshuffler.make_room_for(edit self, survey: Survey, edit plan: Plan, site: Size) -> Size? {
  var choices = List<(Meters, Size)>()
  for satellite, is_packed in @is_packed {
    if not is_packed and diameter_on(survey, plan, site, satellite) is some(diameter) {
      choices.push((diameter, satellite))
    }
  }

  for (_, satellite) in choices.sorted() {
    if @is_packed[satellite] { continue }

    @is_closed.fill(false)
    @undo.clear()
    if @make_room(survey, edit plan, satellite, survey.network.sites.bandwidth(site)) {
      return satellite
    }

    while @undo.pop() is some(back) { @assign(survey, edit plan, back.site, back.satellite) }

    // The search failed on each satellite that's still closed, for no more bandwidth than this.
    for other, is_closed in @is_closed {
      if is_closed { @is_packed[other] = true }
    }
  }

  none
}
