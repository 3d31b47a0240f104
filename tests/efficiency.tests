// No method can average fewer tests than the entropy of the items, in bits. These tests measure
// against that bound, with a planner that has to learn every rate for itself.
import random

import pooling { Planner }

import /test/truthful

// `rate` is the true chance that the item is bad.
data Item { class: Text, rate: F64 }

// Submits the items, finds all their verdicts, and counts the tests.
fn tests_used(edit planner: Planner, items: [Item], seed: Int) -> F64 {
  var rng = random.new(seed), bad = Set<Text>()
  for at, item in items {
    planner.submit("{seed}/{at}", item.class)
    if rng.chance(item.rate) { bad.add("{seed}/{at}") }
  }

  F64(truthful.test_one_at_a_time(edit planner, bad).size)
}

fn entropy(items: [Item]) -> F64 {
  var bits = 0.0
  for rate in items.map(item => item.rate) {
    bits -= rate * rate.log2() + (1.0 - rate) * (1.0 - rate).log2()
  }

  bits
}

test "one class takes within 10% of the fewest tests possible" {
  rate = each(0.02, 0.1, 0.3, 0.5)
  items = List.filled(20_000, Item { class: "code", rate })
  var planner = Planner.new(1000)
  expect tests_used(edit planner, items, seed: 1) < 1.1 * entropy(items)
}

test "so does a mix of safe and risky classes, whose rates are learned" {
  rates = [0.005, 0.005, 0.005, 0.05, 0.5]
  items = List.filled_by(20_000, at => Item { class: "{rates[at % 5]}", rate: rates[at % 5] })
  var planner = Planner.new(1000)
  expect tests_used(edit planner, items, seed: 1) < 1.1 * entropy(items)
  for rate in rates { expect rate / 1.5 < planner.rate("{rate}") < rate * 1.5 }
}

test "a class that's nearly always bad costs hardly more than a test an item" {
  var planner = Planner.new(1000)
  expect tests_used(edit planner, List.filled(2000, Item { class: "code", rate: 0.95 }), seed: 1)
    < 2010.0
}
