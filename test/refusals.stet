// Checks that the built package refuses calls quickly while a huge pool is being split.
import pooling { Planner, Pool, Tally }

data WrongRefusals { title: Text }
data TooSlow { title: Text }

const half_size = 234_416

// Pool 0 held all of these and failed, and pool 1 is its first half.
fn planner_in_a_split(names: [Text]) -> Planner {
  var planner = Planner.new(1_000_000)
  planner.set_tally("code", Tally { good: 1_000_000 })
  for name in names { planner.submit(name, "code") }
  _ = planner.report(planner.next_pool() else panic("items wait"), :failed)
  if planner.next_pool() != (Pool { number: 1, items: names[..half_size] }) {
    fail WrongRefusals { title: "the split" }
  }

  planner
}

// Each check takes under a second, so this leaves room for a slow machine.
fn check_time(title: Str, started: MonotonicTime) {
  if Clock.monotonic() - started > 10s { fail TooSlow { title } }
}

// Tries to withdraw the oldest half of the items, most of which are in pool 1.
fn check_withdrawing(title: Str, names: [Text], in_reverse: Bool) {
  var planner = planner_in_a_split(names), oldest = copy names[..250_000], refused = List<Text>()
  if in_reverse { oldest.reverse() }
  started = Clock.monotonic()
  for name in oldest {
    planner.withdraw(name) catch :item_in_pool(1) { refused.push(name) }
    check_time(title, started)
  }

  Console.print("{title}: refused {refused.size} items in {Clock.monotonic() - started}")
  if in_reverse { refused.reverse() }
  if refused != names[..half_size] or planner.undecided_count() != 484_416 {
    fail WrongRefusals { title }
  }
}

// Makes each of the other kinds of call that are refused, once for each item of the first half.
fn check_the_others(title: Str, names: [Text]) {
  var planner = planner_in_a_split(names), refused = 0
  _ = planner.report(Pool { number: 1, items: names[..half_size] }, :passed)
  _ = planner.next_pool()

  started = Clock.monotonic()
  for name in names[..half_size] {
    planner.submit(name, "code") catch :duplicate_item(_) { refused += 1 }
    planner.withdraw(name) catch :already_decided(_) { refused += 1 }
    planner.withdraw("no {name}") catch :unknown_item(_) { refused += 1 }
    for number in 1..=3 {
      _ = planner.report(Pool { number, items: [name] }, :passed) catch _ { refused += 1 }
    }

    check_time(title, started)
  }

  Console.print("{title}: refused {refused} calls in {Clock.monotonic() - started}")
  if refused != 6 * half_size { fail WrongRefusals { title } }
}

fn main() {
  names = List.filled_by(500_000, at => "item {at}")
  check_withdrawing("newest first", names, in_reverse: true)
  check_withdrawing("oldest first", names, in_reverse: false)
  check_the_others("other refusals", names)
}
