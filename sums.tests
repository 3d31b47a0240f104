type Place = Int where 0 <= it <= 70
type Bit = Int where 0 <= it <= 1
type Few = Int where 0 <= it <= 6

test "sums agree with a plain list" (
  changes: List<(Place, Bit, Bit)>,
  most: Few,
  most_places: Place,
) {
  var sums = Sums.new(), plain = List.filled(130, Counts {})
  for change in changes {
    counts = Counts { good: change.1, bad: change.2, closed: 1 }
    sums.set(change.0, counts)
    plain[change.0] = counts
  }

  expect sums.total() == sum_of(plain)
  for start, here in plain {
    expect sums.get(start) == here

    Stretch { counts, stop } =
      sums.stretch(start, (found, size) => found.verdicts() <= most and size <= most_places)
    expect counts == sum_of(plain[start..(stop else plain.size)]) and counts.verdicts() <= most
    if stop is some(at) {
      expect at - start <= most_places
      expect at - start == most_places or counts.verdicts() + plain[at].verdicts() > most
    }
  }
}

fn sum_of(row: [Counts]) -> Counts {
  Counts {
    good: row.sum(counts => counts.good),
    bad: row.sum(counts => counts.bad),
    closed: row.sum(counts => counts.closed),
  }
}
