// Counts of what's at each of a row of places, which add up over a long stretch in a few steps.

must not panic

// No list in Stet has more items than this, so every place is below it.
pub const max_places = 1 << 48

// Each level covers twice as many places as the one before, from 1 up to `max_places`.
const max_levels = 48 + 1

// This is half of the largest Size, so two counts that are no larger can be added.
const max_addend = 1 << 55

// `closed` counts the places that await no verdict, whether or not they have one.
pub data Counts { good: Size = 0, bad: Size = 0, closed: Size = 0 }

pub fn Counts.verdicts(self) -> Int { @good + @bad }

fn Counts.plus(self, other: Counts) -> Counts {
  proved require @is_at_most(max_addend) and other.is_at_most(max_addend)

  Counts { good: @good + other.good, bad: @bad + other.bad, closed: @closed + other.closed }
}

pub type Sums {
  // The first level has each place's counts. Each of the others adds up pairs from the one before,
  // and the last has the total. What's beyond the end of a level is empty.
  levels: List<List<Counts>> = [],
}
  claim @levels.size <= max_levels
  claim every level, blocks in @levels {
    every block in blocks { block.is_at_most(1 << level) }
  }

// Some places in a row, and the one after them, which didn't fit. That's none if there are no
// counts after them.
pub data Stretch { counts: Counts, stop: Size? }

pub fn Sums.new() -> Sums { Sums {} }

pub fn Sums.get(self, place: Size) -> Counts { @block(0, place) }

pub fn Sums.total(self) -> Counts {
  if @levels.is_empty() { Counts {} } else { @block(@levels.size - 1, 0) }
}

pub fn Sums.set(edit self, place: Size, counts: Counts) {
  proved require place < max_places and counts.is_at_most(1)

  while place >= @room() { @levels.push([@total()]) }

  var index = place, sum = counts
  for level, edit blocks in @levels {
    invariant sum.is_at_most(1 << level)

    blocks.grow_to(index + 1, Counts {})
    blocks[index] = sum
    sum = sum.plus(blocks.get(index ^ 1) else Counts {})
    index /= 2
  }
}

// Finds the longest stretch from `start` that fits, given its counts and its number of places. If
// one doesn't fit, no longer one may.
pub fn Sums.stretch(self, start: Size, fits: pure fn(Counts, Size) -> Bool) -> Stretch {
  claim result.counts == (Counts {}) or any size: Size { fits(result.counts, size) }
  claim if result.stop is some(stop) { start <= stop < max_places }

  // Take ever larger blocks until one doesn't fit, and then ever smaller ones from inside that.
  var end = start, counts = Counts {}, level = 0, is_growing = true
  while level >= 0 and end < @room() {
    decreases (Int(is_growing), if is_growing { 2 * max_places - end } else { level + 1 })

    if is_growing {
      while level + 1 < @levels.size and (end >> level) % 2 == 0 { level += 1 }
    }

    longer = counts.plus(@block(level, end >> level))
    if fits(longer, end + (1 << level) - start) {
      counts = longer
      end += 1 << level
    } else {
      is_growing = false
    }

    if not is_growing { level -= 1 }
  }

  Stretch { counts, stop: if end < @room() { end } else { none } }
}

// How many places the last level covers.
fn Sums.room(self) -> Size { (1 << @levels.size) / 2 }

fn Sums.block(self, level: Size, index: Size) -> Counts {
  @levels.get(level)?.get(index) else Counts {}
}

pub spec fn Counts.is_at_most(self, most: Int) -> Bool {
  @good <= most and @bad <= most and @closed <= most
}
