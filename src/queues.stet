// For each satellite and group, the sites that are waiting for a seat there, and those that have
// one.
import ./grades
import ./groups { Group }
import ./plan { Plan }

// A site's position in the serving order.
pub type Turn = u32

pub fn is_sooner(a: Turn, b: Turn) -> Bool { a < b }
fn is_later(a: Turn, b: Turn) -> Bool { a > b }

// A site stays in a heap after it stops belonging there, until it comes to the top.
type Queue {
  waiting: Heap<Turn> = Heap(),
  preferring: Heap<Turn> = Heap(),  // These have seats elsewhere, and would rather be here.
  seated: Heap<Turn> = Heap(),      // Group 1's aren't listed, since they never lose their seats.
  load: Int = 0,                    // The bandwidth of those that are seated.
}

pub type Queues {
  order: List<u32>,
  turns: List<Turn>,                // By site.
  counted_on: List<u32?>,           // By site, the satellite in whose load it is.
  queues: List<List<Queue>>,        // By satellite, and then by group.
  repointed: List<Turn> = [],       // Those of group 1 that were moved since this was last taken.
  lists_preferences: Bool = false,  // Whether `preferring` is kept up.
}

// Only the sites in `order` take part.
pub fn Queues.new(plan: Plan, order: [u32]) -> Queues {
  var all = Queues {
    order,
    turns: List.filled(plan.seats.size, Turn(0)),
    counted_on: List.filled(plan.seats.size, none),
    queues: List.filled(plan.survey.satellite_count(), List.filled(Group.all.size, Queue {})),
  }

  for turn, site in order {
    all.turns[site] = Turn(turn)
    all.note(plan, site)
  }

  all
}

// A site of group 1 waits for its own satellite, and any other for one that it can use.
fn is_waiting(plan: Plan, site: Size) -> Bool {
  if plan.groups.of(site) == :kept {
    not plan.is_at_home(site)
  } else {
    plan.satellite_of(site) is none
  }
}

// Whether a site that has a seat would get a smaller dish on a satellite, or is working there.
fn prefers(plan: Plan, site: Size, satellite: Size) -> Bool {
  own = plan.satellite_of(site) else return false
  not plan.is_at_home(site)
    and (plan.groups.home_of(site) == u32(satellite)
      or plan.grades.get(site, satellite) < plan.grades.get(site, own))
}

fn Queues.note_preferences(edit self, plan: Plan, site: Size) {
  if plan.is_at_home(site) { return }

  for satellite, edit queues in @queues {
    if prefers(plan, site, satellite) {
      queues[Int(plan.groups.of(site))].preferring.push(@turns[site], is_sooner)
    }
  }
}

// Most plans never ask who would prefer a satellite, so nobody is listed until this is called.
pub fn Queues.list_preferences(edit self, plan: Plan) {
  if replace(edit @lists_preferences, true) { return }
  for turn in 0..@order.size { @note_preferences(plan, @order[turn]) }
}

// Call this whenever a site's seat has changed.
pub fn Queues.note(edit self, plan: Plan, site: Size) {
  (turn, group) = (@turns[site], plan.groups.of(site))
  if @counted_on[site].take() is some(had) {
    @queues[had][Int(group)].load -= plan.bandwidth_of(site)
  }

  if group != :kept and plan.satellite_of(site) is some(own) {
    @counted_on[site] = u32(own)
    edit queue = @queues[own][Int(group)]
    queue.load += plan.bandwidth_of(site)
    queue.seated.push(turn, is_later)
  }

  if @lists_preferences { @note_preferences(plan, site) }
  if not is_waiting(plan, site) { return }
  if group == :kept { @repointed.push(turn) }

  for satellite, edit queues in @queues {
    is_wanted = if group == :kept {
      plan.groups.home_of(site) == u32(satellite)
    } else {
      plan.grades.get(site, satellite) < grades.weak_grade(plan.survey)
    }

    if is_wanted { queues[Int(group)].waiting.push(turn, is_sooner) }
  }
}

// The first of a group to wait for a satellite. It needs the least bandwidth, so if there's no way
// to seat it there, there's none for those behind it.
pub data Request { turn: Turn, site: Size, satellite: Size }

pub inline fn Queues.request(edit self, plan: Plan, satellite: Size, group: Group) -> Request? {
  edit waiting = @queues[satellite][Int(group)].waiting
  loop {
    turn = try waiting.peek()
    if is_waiting(plan, @order[turn]) { return Request { turn, site: @order[turn], satellite } }
    waiting.pop(is_sooner)
  }
}

// Returns those of some groups, in turn.
pub fn Queues.requests(edit self, plan: Plan, groups: [Group]) -> List<Request> {
  var requests = List<Request>()
  for satellite in 0..@queues.size {
    for group in groups {
      requests.push(@request(plan, satellite, group) else continue)
    }
  }

  requests.sort_by(request => request.turn)
  requests
}

// Returns the first of each group that prefers each satellite, in turn.
pub fn Queues.preferences(edit self, plan: Plan) -> List<Request> {
  var requests = List<Request>()
  for satellite, edit queues in @queues {
    for edit queue in queues {
      while queue.preferring.peek() is some(turn) and not prefers(plan, @order[turn], satellite) {
        queue.preferring.pop(is_sooner)
      }

      turn = queue.preferring.peek() else continue
      requests.push(Request { turn, site: @order[turn], satellite })
    }
  }

  requests.sort_by(request => request.turn)
  requests
}

pub fn Queues.site_at(self, turn: Turn) -> Size { @order[turn] }

pub fn Queues.take_repointed(edit self) -> List<Turn> { replace(edit @repointed, []) }

pub fn Queues.load(self, satellite: Size, group: Group) -> Int {
  @queues[satellite][Int(group)].load
}

// Returns the turn and the site of a group that comes last on a satellite.
pub fn Queues.last_seated(edit self, satellite: Size, group: Group) -> (Turn, Size)? {
  edit seated = @queues[satellite][Int(group)].seated
  loop {
    turn = try seated.peek()
    if @counted_on[@order[turn]] == u32(satellite) { return (turn, @order[turn]) }
    seated.pop(is_later)
  }
}
