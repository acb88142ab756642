// Whole plans around installed dishes.
import random
import ./fairness { expect_fair_and_lasting_plan }
import ./layouts { Branch, satellites_given, seeing }
import ./puzzles

test "a working branch stays where it is, though another satellite would allow a smaller dish" {
  expect satellites_given([9, 9], [seeing([0, 1]).working_on(1), seeing([0, 1]).broken_on(1)])
    == [1, 0]
}

test "a branch that needs a visit anyway makes way before a working one" {
  expect satellites_given(
    [2, 1],
    [seeing([0, 1]).working_on(0), seeing([0, 1]).broken_on(0), seeing([0])],
  ) == [0, 1, 0]
}

// No single move makes room for the installed branch, but the two that are made for new ones do.
test "new branches give up their seats to an installed one" {
  expect satellites_given(
    [2, 2],
    [
      seeing([0]),
      seeing([0]),
      seeing([0], 2).broken_on(0),
      seeing([0, 1]).working_on(0),
      seeing([0, 1]).working_on(0),
    ],
  ) == [none, none, 0, 1, 1]
}

// The first working branch makes way for the first new one. The second then leaves room for both.
test "a working branch goes back when a later move has made its own needless" {
  expect satellites_given(
    [1, 3, 4],
    [seeing([0, 2]).working_on(0), seeing([1, 2], 3).working_on(1), seeing([0, 1]), seeing([1], 2)],
  ) == [0, 2, 1, 1]
}

test "another branch makes way in place of a marked one, or else nobody does" {
  (stays, newcomer) = (seeing([0, 1]).marked().working_on(0), seeing([0]))
  expect satellites_given([2, 1], [stays, seeing([0, 1]).working_on(0), newcomer]) == [0, 1, 0]
  expect satellites_given([1, 1], [stays, newcomer.broken_on(0)]) == [0, none]
}

test "when capacity is cut, group 1 is repointed for a marked branch, but never cut off" {
  branches: List<Branch> = [
    seeing([0, 1]).working_on(0),
    seeing([0, 1]).working_on(0),
    seeing([0, 2], 3).marked().working_on(0),
  ]

  expect satellites_given([4, 2, 9], branches) == [1, 0, 0]
  expect satellites_given([3, 2, 9], branches) == [1, 1, 0]
  expect satellites_given([3, 1, 9], branches) == [0, 0, none]
}

// The first would rather go to satellite 1, which is all that the next seven can use.
test "eight branches find the one way to step aside, among others that can't leave" {
  sites = [seeing([0, 1, 2]), seeing([0], 8).marked()].list()
    + List.filled(7, seeing([0, 1]))
    + List.filled(20, seeing([0, 3]))
  given = satellites_given([28, 7, 1, 0], sites.map(site => site.working_on(0)))
  expect given[..9] == [2, 0, 1, 1, 1, 1, 1, 1, 1] and given[9..].all(own => own == 0)
}

test "a marked branch that's working comes before a smaller one of group 2" {
  expect satellites_given(
    [3, 1],
    [
      seeing([0, 1]).broken_on(0),
      seeing([0, 1]).working_on(0),
      seeing([0], 3).marked().working_on(0),
    ],
  ) == [none, 1, 0]
}

// The move that's made for the first new branch leaves room for the two to step aside.
test "room that turns up goes to keep a held branch before it goes to a new one" {
  expect satellites_given(
    [6, 8, 7],
    [
      seeing([0, 1], 3).working_on(0),
      seeing([0, 1], 3).working_on(0),
      seeing([0], 6).marked().working_on(0),
      seeing([1, 2], 7).working_on(1),
      seeing([1], 2),
      seeing([each(0, 1)], 3),
    ],
  ) == [1, 1, 0, 2, 1, none]
}

test "a plan around installed dishes is fair, and planning again from it calls for no visit" (
  seed: Int,
) {
  set_time_limit(120s)
  has_marks = each(false, true)
  var rng = random.new(seed)
  for _ in 0..30 {
    layout = puzzles.tight_network(edit rng)
    expect_fair_and_lasting_plan(
      if has_marks { layout.with_marks(rng.below(1 << 30)) } else { layout }
    )
  }
}

test "so is one in which several branches have to step aside for a held one" (seed: Int) {
  set_time_limit(120s)
  var rng = random.new(seed)
  for _ in 0..30 { expect_fair_and_lasting_plan(puzzles.puzzle(edit rng)) }
}

test "so is one in which several could step aside to leave a working one alone" (seed: Int) {
  set_time_limit(120s)
  var rng = random.new(seed)
  for _ in 0..30 { expect_fair_and_lasting_plan(puzzles.rush(edit rng)) }
}

test "beyond the limit, the next plan finds no way for a held branch that this one missed" {
  expect_fair_and_lasting_plan(puzzles.ten_in_the_way())
}

test "no trade puts a branch of group 1 where a held one would come before it next time" {
  expect_fair_and_lasting_plan(puzzles.tempting_trade())
}

test "nor does the next plan differ on networks that are near those two" (seed: Int) {
  set_time_limit(120s)
  var rng = random.new(seed)
  for round in 0..10 {
    layout = if round % 2 == 0 { puzzles.ten_in_the_way() } else { puzzles.tempting_trade() }
    expect_fair_and_lasting_plan(puzzles.varied(edit rng, layout))
  }
}
