type Place = Int where 0 <= it <= 70
type Bit = Int where 0 <= it <= 1
type Few = Int where 0 <= it <= 6

test "sums agree with a plain list" (changes: List<(Place, Bit, Bit)>, good: Few, bad: Few) {
  var sums = Sums.new(), plain = List.filled(80, Tally {})
  for change in changes {
    tally = Tally { good: change.1, bad: change.2 }
    sums.set(change.0, tally)
    plain[change.0] = tally
  }

  expect sums.total() == sum_of(plain)
  for start, tally in plain {
    expect sums.get(start) == tally

    Stretch { counts, stop } = sums.stretch(start, Tally { good, bad })
    expect counts == sum_of(plain[start..(stop else plain.size)])
    expect counts.good <= good and counts.bad <= bad
    if stop is some(at) {
      expect counts.good + plain[at].good > good or counts.bad + plain[at].bad > bad
    }
  }

  sums.clear()
  expect sums.total() == Tally {} and sums.stretch(0, Tally {}).stop is none
}

fn sum_of(tallies: [Tally]) -> Tally {
  Tally { good: tallies.sum(tally => tally.good), bad: tallies.sum(tally => tally.bad) }
}
