import random

type Mark = awaited | dropped | good | bad

// Counts the verdicts one by one, up to the first awaited item that isn't passed over.
fn in_order(start: Tally, marks: [Mark]) -> Tally {
  var tally = start, passed = 0, has_early_verdict = false
  for at, mark in marks {
    if mark is :good | :bad {
      tally.count(is_bad: mark == :bad)
      has_early_verdict = has_early_verdict or marks[..at].has(:awaited)
    } else if mark == :awaited and has_early_verdict {
      passed += 1
      later = marks[at..].filter(each => each is :good | :bad)
      if later.size < 64 * passed and later.count(each => each == :bad) < 32 { break }
    }
  }

  tally
}

fn history_of(start: Tally, items: Int) -> History {
  var history = History.new(start)
  for _ in 0..items { _ = history.admit() }
  history
}

test "verdicts that come in any order are counted in the order submitted" (seed: u32) {
  var start = each(
    Tally {},
    Tally { good: 900, bad: 31 },
    Tally { good: Int.max_value() - 20, bad: 3 },
    Tally { good: 50, bad: Int.max_value() },
  )

  var rng = random.new(seed), places = List.filled_by(rng.below(200), place => place)
  var history = history_of(start, places.size), known = List.filled(places.size, Mark.awaited)
  rng.shuffle(edit places)
  rate = [0.05, 0.5][rng.below(2)]
  for place in places {
    expect not history.is_finished()
    if rng.chance(0.1) {
      history.withdraw(place)
      known[place] = :dropped
    } else {
      is_bad = rng.chance(rate)
      history.record(place, is_bad)
      known[place] = if is_bad { :bad } else { :good }
    }

    if rng.chance(0.005) {
      start = Tally { good: rng.below(100), bad: rng.below(40) }
      history.start_over(start)
      known = known.map(mark => if mark == :awaited { mark } else { Mark.dropped })
    }

    expect history.tally() == in_order(start, known)
  }

  expect history.is_finished() and history.counted == in_order(start, known)
}

test "leaving out the oldest of many early verdicts loses at most one good one" (seed: u32) {
  var rng = random.new(seed)
  start = Tally { good: rng.below(3000), bad: rng.below(33) }
  rate = each(0.1, 0.5, 1.0)

  var history = history_of(start, 5000), exact = copy start
  for place in 1..5000 {
    is_bad = rng.chance(rate)
    history.record(place, is_bad)
    exact.count(is_bad)
    if place % 97 == 0 {
      expect history.tally().bad == exact.bad and 0 <= exact.good - history.tally().good <= 1
    }
  }

  history.withdraw(0)
  expect history.tally() == exact
}
