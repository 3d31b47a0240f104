import ./risk
import ./tally { Count }

// Submits one item, and gives it its verdict.
fn Rates.learn(edit self, class: Str, is_bad: Bool) {
  place = @admit(class)
  @record(class, place, is_bad)
  @recount(class)
}

test "a class that has no verdicts is put at one in ten" { expect Rates.new().of("new") == 0.1 }

test "a verdict moves the rate of its own class" {
  var rates = Rates.new()
  for _ in 0..5 { rates.learn("docs", is_bad: false) }
  for _ in 0..3 { rates.learn("schema", is_bad: true) }
  expect rates.of("docs") == 0.05 and rates.of("schema") == 0.4375 and rates.of("new") == 0.1
  expect risk.is_risky(rates.of("schema"))
}

test "a rate is never certain" (verdicts: List<Bool>) {
  var rates = Rates.new()
  for is_bad in verdicts { rates.learn("code", is_bad) }
  expect 0.0 < rates.of("code") < 1.0
}

test "a class that goes bad is isolated, however long it was good" {
  var rates = Rates.new()
  for _ in 0..1_000_000 { rates.learn("code", is_bad: false) }
  for _ in 0..300 { rates.learn("code", is_bad: true) }
  expect risk.is_risky(rates.of("code"))
}

test "a class that's mended is pooled again, however long it was bad" {
  var rates = Rates.new()
  for _ in 0..100_000 { rates.learn("code", is_bad: true) }
  for _ in 0..50 { rates.learn("code", is_bad: false) }
  expect not risk.is_risky(rates.of("code"))
}

test "fading leaves a steady rate where it is" {
  var rates = Rates.new()
  for n in 1..=10_000 { rates.learn("code", is_bad: n % 20 == 0) }
  expect 0.049 < rates.of("code") < 0.053
}

// A class's counts, after they're set by hand and it gets one more verdict.
fn counts_after(good: Count, bad: Count, is_bad: Bool) -> (Int, Int) {
  var rates = Rates.new()
  rates.set("code", Tally { good, bad })
  rates.learn("code", is_bad)
  (rates.tallies["code"].good, rates.tallies["code"].bad)
}

test counts_after {
  100, 31, false   => (101, 31)
  100, 31, true    => (100, 32)
  100, 32, false   => (51, 16)
  100, 32, true    => (50, 17)
  101, 33, false   => (51, 16)
  1000, 200, false => (501, 100)
}

test "a count of good verdicts that can't grow is halved too" {
  expect counts_after(Int.max_value(), 4, is_bad: false) == (1 << 62, 2)
  expect counts_after(Int.max_value() - 1, 4, is_bad: false) == (Int.max_value(), 4)
}
