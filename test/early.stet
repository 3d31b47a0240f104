// Has the built package count a million verdicts that all come ahead of an older item's.
import random

import pooling { Planner, Pool }

import ./truthful

data WrongRate { title: Text, rate: F64 }

// The first pool is never reported, and every tenth item after it is bad. Each round's pools are
// reported in a random order, and the planner is restarted at the end.
fn check(title: Str, items: Int, most_out: Int) {
  started = Clock.monotonic()
  var planner = Planner.new(16), rng = random.new(1), bad = Set<Text>()
  planner.submit("lost", "code")
  _ = planner.next_pool()
  for at in 0..items {
    planner.submit("{at}", "code")
    if at % 10 == 9 { bad.add("{at}") }
  }

  loop {
    var pools = List<Pool>()
    truthful.take_pools(edit planner, edit pools, most_out)
    if pools.is_empty() { break }

    rng.shuffle(edit pools)
    for pool in pools { _ = truthful.report(edit planner, pool, bad) }
  }

  rate = Planner.restore(planner.save()).rate("code")
  if not (0.095 <= rate <= 0.11) { fail WrongRate { title, rate } }
  Console.print("{title}: rated {items} items at {rate} in {Clock.monotonic() - started}")
}

fn main() {
  check("one more out", items: 200_000, most_out: 1)
  check("all at once", items: 1_000_000, most_out: 1_000_000)
}
