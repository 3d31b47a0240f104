// A tally at each of a row of places, which can be added up over a long stretch in a few steps.

must not panic

import ./rates { Tally }

pub type Sums {
  // The first level has each place's tally. Each of the others adds up pairs from the one before,
  // and the last has the total. What's beyond the end of a level is empty.
  levels: List<List<Tally>> = [],
}
  claim @levels.size <= 49
  claim every level, blocks in @levels {
    every block in blocks { block.good <= 1 << level and block.bad <= 1 << level }
  }

// The counts of a stretch of places, and the place after it, whose tally didn't fit. That's none if
// all the rest did.
pub data Stretch { counts: Tally, stop: Size? }

pub fn Sums.new() -> Sums { Sums {} }

pub fn Sums.get(self, place: Size) -> Tally { @block(0, place) }

pub fn Sums.total(self) -> Tally {
  if @levels.is_empty() { Tally {} } else { @block(@levels.size - 1, 0) }
}

pub fn Sums.set(edit self, place: Size, tally: Tally) {
  proved require place < 1 << 48 and tally.good <= 1 and tally.bad <= 1

  while place >= @room() { @levels.push([@total()]) }

  var index = place, sum = tally
  for level, edit blocks in @levels {
    invariant sum.good <= 1 << level and sum.bad <= 1 << level

    blocks.grow_to(index + 1, Tally {})
    blocks[index] = sum
    sum = sum.plus(blocks.get(index ^ 1) else Tally {})
    index /= 2
  }
}

// This keeps the levels, since growing them again would take time for every place, empty or not.
pub fn Sums.clear(edit self) {
  var start = 0
  while @stretch(start, Tally {}).stop is some(place) {
    decreases (1 << 48) - start

    @set(place, Tally {})
    start = place + 1
  }
}

// Finds the longest stretch from `start` whose counts are within `most`.
pub fn Sums.stretch(self, start: Size, most: Tally) -> Stretch {
  claim result.counts.good <= most.good and result.counts.bad <= most.bad
  claim if result.stop is some(stop) { start <= stop < 1 << 48 }

  var end = start, found = Tally {}, top = @levels.size

  // Take ever larger blocks until one doesn't fit, and then ever smaller ones from inside that.
  for level in 0..@levels.size {
    if (end >> level) % 2 == 1 and not @take_block(level, most, edit end, edit found) {
      top = level
      break
    }
  }

  for level in reverse 0..top { _ = @take_block(level, most, edit end, edit found) }
  Stretch { counts: found, stop: if end < @room() { end } else { none } }
}

fn Sums.take_block(self, level: Size, most: Tally, edit end: Size, edit found: Tally) -> Bool {
  proved require level < @levels.size

  block = @block(level, end >> level)
  if end >= @room() or block.good > most.good - found.good or block.bad > most.bad - found.bad {
    return false
  }

  found = found.plus(block)
  end += 1 << level
  true
}

// How many places the last level covers.
fn Sums.room(self) -> Size { (1 << @levels.size) / 2 }

fn Sums.block(self, level: Size, index: Size) -> Tally {
  @levels.get(level)?.get(index) else Tally {}
}
