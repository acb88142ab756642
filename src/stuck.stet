// Picks which repointed sites of group 1 to try to bring home. There can be as many rounds of that
// as sites, so a round mustn't try them all unless it's the last.
import ./queues { Turn, is_sooner }

// A site's own satellite, and the one that it's on.
pub data Detour { home: Size, away: Size }

pub type Outcome = came_home | was_home | stuck(Detour)

// The sites that are stuck on one detour. The first needs the least, and so is the likeliest.
type Line {
  turns: Heap<Turn> = Heap(),
  delay: Int = 0,  // The rounds that it's been tried in, since one of its sites came home.
}

pub type StuckSites { lines: Map<Detour, Line> = Map(), in_line: Set<Turn> = Set() }

pub fn StuckSites.new() -> StuckSites { StuckSites {} }

fn StuckSites.note(edit self, turn: Turn, outcome: Outcome) {
  if outcome is :stuck(detour) {
    @lines.get_or_insert(detour, Line {}).turns.push(turn, is_sooner)
    @in_line.add(turn)
  } else {
    @in_line.swap_remove(turn)
  }
}

// Tries each of these that isn't stuck already, and returns whether any came home.
pub fn StuckSites.try_first_time(edit self, turns: [Turn], attempt: fn(Turn) -> Outcome) -> Bool {
  var has_changed = false
  for turn in turns.sorted() {
    if @in_line.has(turn) { continue }
    outcome = attempt(turn)
    @note(turn, outcome)
    if outcome is :came_home { has_changed = true }
  }

  has_changed
}

// The first of a line that's still to be tried in this round.
data Head { delay: Int, turn: Turn, detour: Detour }

fn is_due_sooner(a: Head, b: Head) -> Bool { (a.delay, a.turn) < (b.delay, b.turn) }

// Tries the stuck sites until one comes home, and returns whether one did. The lines take turns,
// but each first sits out its `delay`, so those that are getting somewhere don't wait for the rest.
pub fn StuckSites.try_again(edit self, attempt: fn(Turn) -> Outcome) -> Bool {
  var heads = Heap<Head>()
  for detour, line in @lines {
    heads.push(
      Head { delay: line.delay, turn: line.turns.peek() else continue, detour },
      is_due_sooner,
    )
  }

  var has_changed = false, outcomes = List<(Turn, Outcome)>(), tried = Set<Detour>()
  while not has_changed and heads.pop(is_due_sooner) is some(Head { delay, turn, detour }) {
    outcome = attempt(turn)
    outcomes.push((turn, outcome))
    has_changed = outcome is :came_home

    edit line = @lines.get(detour) else panic("no line is removed")
    if has_changed { line.delay = 0 } else if tried.add(detour) { line.delay += 1 }
    line.turns.pop(is_sooner)
    heads.push(
      Head { delay: delay + 1, turn: line.turns.peek() else continue, detour },
      is_due_sooner,
    )
  }

  for (turn, outcome) in outcomes { @note(turn, outcome) }
  has_changed
}
