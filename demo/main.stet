// A merge queue that builds several changes at once. The planner is never told how often each kind
// of change breaks the build, and learns that as the days go by.
import random

import pooling { Outcome, Planner, Verdict }

// `true_rate` is only for making up changes.
table Kind  | per_day: Int | true_rate: F64 {
  docs      | 60           | 0.002
  feature   | 35           | 0.04
  migration | 5            | 0.5
}

// Submits a day's changes, and returns the names of the broken ones.
fn submit_changes(edit planner: Planner, day: Int, edit rng: random.Rng) -> Set<Text> {
  var kinds = Kind.all.flat_map(kind => List.filled(kind.per_day, kind)), broken = Set<Text>()
  rng.shuffle(edit kinds)
  for at, kind in kinds {
    change = "{kind.name}-{day}{at.zero_pad(2)}"
    planner.submit(change, class: kind.name)
    if rng.chance(kind.true_rate) { broken.add(change) }
  }

  broken
}

// This stands in for the real test.
fn build(changes: [Text], broken: Set<Text>) -> Outcome {
  if changes.any(change => broken.has(change)) { :failed } else { :passed }
}

fn explain(planner: Planner, verdict: Verdict) {
  Console.print("\n{verdict.item} is {verdict.finding}, because:")
  for number in verdict.tests {
    found = planner.reported(number) else panic("a verdict only names reported pools")
    Console.print("  build {number} {found.outcome}: {found.items.join(" ")}")
  }
}

fn main() {
  var planner = Planner.new(max_pool_size: 16), rng = random.new(7), rejected = List<Verdict>()
  for day in 1..=5 {
    broken = submit_changes(edit planner, day, edit rng)

    var builds = 0, verdicts = List<Verdict>()
    while planner.next_pool() is some(pool) {
      verdicts += planner.report(pool, build(pool.items, broken))
      builds += 1
    }

    bad = verdicts.filter(verdict => verdict.finding == :bad)
    Console.print("Day {day}: {builds} builds for {verdicts.size} changes, {bad.size} rejected")
    rejected += bad
  }

  Console.print("")
  for kind in Kind.all {
    percent = planner.rate(kind.name) * 100.0
    Console.print("{kind.name.pad_end(10)}{percent.to_fixed(1).pad_start(5)}% bad")
  }

  if rejected.last_where(verdict => verdict.tests.size > 2) is some(verdict) {
    explain(planner, verdict)
  }
}
