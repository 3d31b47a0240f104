// Laws about the package as a whole, in terms of what its users can see. This file is only here for
// its proofs, and users can't import it.
import ./pooling { Planner }

// Whether each reported pool failed exactly if it held one of these bad items.
spec fn is_truthful(planner: Planner, bad: Set<Text>) -> Bool {
  every number: Int {
    if planner.reported(number) is some(found) {
      (found.outcome == :failed) == any item in found.items { bad.has(item) }
    }
  }
}

// These two hold for any planner, whatever calls were made on it and in whatever order.

pub proof fn truthful_tests_give_true_verdicts(planner: Planner, bad: Set<Text>, item: Text) {
  require is_truthful(planner, bad)
  claim if planner.verdict(item) is some(verdict) {
    verdict.item == item and (verdict.finding == :bad) == bad.has(item)
  }
}

pub proof fn only_a_passing_pool_clears_an_item(planner: Planner, item: Text) {
  claim if planner.verdict(item) is some(verdict) and verdict.finding == :good {
    verdict.tests.size == 1
      and planner.reported(verdict.tests[0]) is some(found)
      and found.outcome == :passed
      and found.items.has(item)
  }
}

// Someone who submits items, and truthfully tests each pool in turn, ends with the right verdict
// for every one.
pub fn test_everything(items: [(Text, Text)], bad: Set<Text>, limit: pooling.PoolLimit) -> Planner {
  claim succeeds and every entry in items {
    result.verdict(entry.0) is some(verdict) and (verdict.finding == :bad) == bad.has(entry.0)
  }

  var planner = Planner.new(limit)
  for at, (item, class) in items {
    invariant every number: Int {
      planner.reported(number) is none and planner.unreported(number) is none
    }

    invariant every entry in items[..at] { planner.has(entry.0) }

    planner.submit(item, class) catch _ { continue }
  }

  loop {
    invariant is_truthful(planner, bad)
    invariant every number: Int { planner.unreported(number) is none }
    invariant every entry in items { planner.has(entry.0) }

    pool = planner.next_pool() else break
    has_bad_item = pool.items.any(item => bad.has(item))
    _ = planner.report(pool.number, if has_bad_item { :failed } else { :passed })
  }

  prove every entry in items {
    planner.verdict(entry.0) is some(verdict) and (verdict.finding == :bad) == bad.has(entry.0)
  } by {
    truthful_tests_give_true_verdicts(planner, bad, entry.0)
  }

  planner
}
