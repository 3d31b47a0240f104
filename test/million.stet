// Runs large queues through the built package, in the shapes that could make it slow.
import random

import pooling { Planner, Pool, Tally }

import ./truthful

data WrongVerdicts { title: Text }

// `testers` is how many pools are out at once. They're reported in a random order, and half of
// them with their items shuffled. The planner is restarted halfway through, and again at the end.
fn check(
  title: Str,
  items: Int,
  classes: Int,
  limit: Int,
  testers: Int,
  top_rate: F64,
  confirms: Bool = false,
) {
  started = Clock.monotonic()
  var planner = Planner.new(limit, confirm_last_suspect: confirms)
  var rng = random.new(1), bad = Set<Text>()
  for at in 0..items {
    class = rng.below(classes)
    planner.submit("item {at}", "class {class}")
    if rng.chance(top_rate / F64(1 + class % 10).powi(2)) { bad.add("item {at}") }
  }

  var running = List<Pool>(), tests = 0, right_verdicts = 0, has_restarted = false
  loop {
    truthful.take_pools(edit planner, edit running, testers)
    if running.is_empty() { break }

    if not has_restarted and right_verdicts >= items / 2 {
      restart(title, edit planner)
      has_restarted = true
    }

    var pool = running.swap_remove(rng.below(running.size))
    if tests % 2 == 0 { rng.shuffle(edit pool.items) }
    verdicts = truthful.report(edit planner, pool, bad)
    if planner.verdicts_after(right_verdicts) != verdicts { fail WrongVerdicts { title } }
    right_verdicts += verdicts.count(verdict => (verdict.finding == :bad) == bad.has(verdict.item))
    tests += 1
  }

  restart(title, edit planner)
  if right_verdicts != items or planner.undecided_count() != 0 { fail WrongVerdicts { title } }
  Console.print("{title}: {tests} tests of {items} items in {Clock.monotonic() - started}")
}

// Withdraws half of the items in a random order, either while all of them wait or once they're all
// suspects. Exactly the others have to get verdicts.
fn check_withdrawing(title: Str, items: Int, classes: Int, limit: Int, are_suspects: Bool = false) {
  var planner = Planner.new(limit), names = List.filled_by(items, at => "item {at}")
  for at, name in names { planner.submit(name, "class {at % classes}") }
  if are_suspects {
    planner.set_tally("class 0", Tally { good: items })
    while planner.next_pool() is not none {}
    for pool in planner.unreported_pools() { _ = planner.report(pool, :failed) }
  }

  var rng = random.new(1)
  rng.shuffle(edit names)
  kept = Set.of(names.split_off(items / 2))
  started = Clock.monotonic()
  for name in names { planner.withdraw(name) }
  Console.print("{title}: withdrew {names.size} items in {Clock.monotonic() - started}")

  restart(title, edit planner)
  _ = truthful.test_one_at_a_time(edit planner, bad: Set())
  verdicts = planner.verdicts_after(0)
  if verdicts.size != kept.size or not verdicts.all(each => kept.has(each.item)) {
    fail WrongVerdicts { title }
  }
}

fn restart(title: Str, edit planner: Planner) {
  started = Clock.monotonic()
  saved = planner.save()
  planner = Planner.restore(saved)
  Console.print("{title}: saved and restored {saved.size} bytes in {Clock.monotonic() - started}")
}

fn main() {
  million = 1_000_000
  check("ten classes", items: million, classes: 10, limit: 64, testers: 8, top_rate: 0.2)
  check(
    "confirming",
    items: million,
    classes: 10,
    limit: 64,
    testers: 8,
    top_rate: 0.2,
    confirms: true,
  )
  check("huge pools", items: million, classes: 1, limit: million, testers: 1, top_rate: 0.00002)
  check("many classes", items: 200_000, classes: 100_000, limit: 64, testers: 8, top_rate: 0.2)
  check("all at once", items: 200_000, classes: 10, limit: 64, testers: million, top_rate: 0.2)
  check("all bad", items: 200_000, classes: 1, limit: 64, testers: 8, top_rate: 1.0)
  check_withdrawing("one line", items: million, classes: 1, limit: 64)
  check_withdrawing("many lines", items: 200_000, classes: 100_000, limit: 64)
  check_withdrawing("many splits", items: million, classes: 1, limit: 2, are_suspects: true)
  check_withdrawing("one split", items: million, classes: 1, limit: million, are_suspects: true)
}
