import random

// Counts the verdicts that are known, one by one.
fn in_order(start: Tally, verdicts: [Bool?]) -> Tally {
  var tally = start
  for is_bad in verdicts.filter_map(verdict => verdict) { tally.count(is_bad) }
  tally
}

fn history_of(start: Tally, items: Int) -> History {
  var history = History.new(start)
  for _ in 0..items { _ = history.admit() }
  history
}

test "verdicts that come in any order are counted in the order submitted" (seed: u32) {
  var start = each(
    Tally {},
    Tally { good: 900, bad: 31 },
    Tally { good: Int.max_value() - 20, bad: 3 },
    Tally { good: 50, bad: Int.max_value() },
  )

  var rng = random.new(seed), places = List.filled_by(rng.below(200), place => place)
  var history = history_of(start, places.size), known = List<Bool?>.filled(places.size, none)
  rng.shuffle(edit places)
  for place in places {
    expect not history.is_finished()
    if rng.chance(0.1) {
      history.stop_awaiting(place)
    } else {
      is_bad = rng.chance(0.5)
      history.record(place, is_bad)
      known[place] = is_bad
    }

    if rng.chance(0.005) {
      start = Tally { good: rng.below(100), bad: rng.below(40) }
      history.start_over(start)
      known = List.filled(places.size, none)
    }

    expect history.tally() == in_order(start, known)
  }

  expect history.is_finished() and history.counted == in_order(start, known)
}

test "leaving out the oldest of many early verdicts loses at most one good one" (seed: u32) {
  var rng = random.new(seed)
  start = Tally { good: rng.below(3000), bad: rng.below(33) }
  rate = each(0.1, 0.5, 1.0)

  var history = history_of(start, 5000), exact = copy start
  for place in 1..5000 {
    is_bad = rng.chance(rate)
    history.record(place, is_bad)
    exact.count(is_bad)
    if place % 97 == 0 {
      expect history.tally().bad == exact.bad and 0 <= exact.good - history.tally().good <= 1
    }
  }

  history.stop_awaiting(0)
  expect history.tally() == exact
}
