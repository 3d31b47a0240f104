// Exact tallies at the edges of "How it learns" in README.md.
import pooling { Outcome, Planner, Tally }

import ./helpers { pool_of, restart }

// Each item is out alone, and is named for its pool's number.
fn with_pools_out(classes: [Text]) -> Planner {
  var planner = Planner.new(1)
  for at, class in classes { planner.submit("{at}", class) }
  while planner.next_pool() is not none {}
  planner
}

fn report(edit planner: Planner, number: Int, outcome: Outcome) {
  _ = planner.report(pool_of(number, "{number}"), outcome)
}

test "an undecided item is passed over once 64 verdicts are for later items" {
  var planner = with_pools_out(List.filled(67, "code"))
  report(edit planner, 1, :passed)
  for number in 3..=65 { report(edit planner, number, :passed) }
  expect planner.tallies()["code"] == Tally { good: 1, bad: 0 }
  report(edit planner, 66, :passed)
  expect planner.tallies()["code"] == Tally { good: 65, bad: 0 }
}

test "or once 32 bad ones are" {
  var planner = with_pools_out(List.filled(35, "code"))
  report(edit planner, 1, :passed)
  for number in 3..=33 { report(edit planner, number, :failed) }
  expect planner.tallies()["code"] == Tally { good: 1, bad: 0 }
  report(edit planner, 34, :failed)
  expect planner.tallies()["code"] == Tally { good: 1, bad: 32 }
}

test "an older item's verdict is counted ahead of an early one, even after a restart" {
  var planner = with_pools_out(["code", "code"])
  planner.set_tally("code", Tally { good: 100, bad: 31 })
  report(edit planner, 1, :passed)
  expect planner.tallies()["code"] == Tally { good: 101, bad: 31 }
  restart(edit planner)
  report(edit planner, 0, :failed)
  expect planner.tallies()["code"] == Tally { good: 51, bad: 16 }
}

test "a tally that's set replaces the early verdicts of its own class alone" {
  var planner = with_pools_out(["code", "code", "code", "code", "docs", "docs", "docs", "docs"])
  for number in [1, 3, 5, 7] { report(edit planner, number, :passed) }
  for class in ["code", "docs"] { expect planner.tallies()[class] == Tally { good: 1, bad: 0 } }
  planner.set_tally("code", Tally { good: 50, bad: 0 })
  for number in [0, 2, 4, 6] { report(edit planner, number, :passed) }
  expect planner.tallies()["code"] == Tally { good: 52, bad: 0 }
  expect planner.tallies()["docs"] == Tally { good: 4, bad: 0 }
}
