// Counts one class's verdicts in the order that its items were submitted.
//
// With many pools out, good items are cleared rounds before their bad neighbors are found. Fading
// in the order of the reports would then forget the good verdicts and keep the bad. So a verdict
// that comes early, ahead of an older item's, is kept at its item's place until its turn comes.

must not panic

import ./rates { Tally, bad_verdicts_to_fade }
import ./sums { Sums }

// Early verdicts are counted again for each tally, so this limits the time that it takes. What came
// before this many bad ones would have been halved 15 times.
const early_bad_verdicts_to_count = 256

pub type History {
  // Whether the item at each place is still to get its verdict.
  pub readonly is_awaited: List<Bool> = [],
  // The place of the oldest of those.
  front: Size = 0,
  // This has the verdicts before the front, and `early` has those after it.
  pub counted: Tally,
  early: Sums = Sums.new(),
}
  claim @front <= @is_awaited.size
  claim every place in 0..@front { not @is_awaited[place] }

pub fn History.new(counted: Tally) -> History { History { counted } }

// Whether every item has its verdict or was withdrawn.
pub fn History.is_finished(self) -> Bool { @front == @is_awaited.size }

// Returns the place of an item that has just been submitted.
pub fn History.admit(edit self) -> Size {
  @is_awaited.push(true)
  @is_awaited.size - 1
}

pub fn History.record(edit self, place: Size, is_bad: Bool) {
  proved require @is_awaited.get(place) == true
  claim @is_awaited == (old @is_awaited).with_item_at(place, false)

  if place == @front {
    @counted.count(is_bad)
  } else {
    @early.set(place, if is_bad { Tally { bad: 1 } } else { Tally { good: 1 } })
  }

  @stop_awaiting(place)
}

// Counts the early verdicts that were only waiting for this place.
pub fn History.stop_awaiting(edit self, place: Size) {
  proved require @is_awaited.get(place) == true
  claim @is_awaited == (old @is_awaited).with_item_at(place, false)

  @is_awaited[place] = false
  while @front < @is_awaited.size and not @is_awaited[@front] {
    if @is_bad_at(@front) is some(is_bad) {
      @counted.count(is_bad)
      @early.set(@front, Tally {})
    }

    @front += 1
  }
}

// Puts a tally in place of all the verdicts so far, early or not.
pub fn History.start_over(edit self, tally: Tally) {
  @counted = tally
  @early.clear()
}

// Counts all the verdicts so far, as if the items that are still awaited weren't there.
pub fn History.tally(self) -> Tally {
  var tally = @counted, start = @front

  // Leaving out whole periods between halvings keeps the later ones where they'd have fallen.
  period = bad_verdicts_to_fade / 2
  left_out = (@early.total().bad - early_bad_verdicts_to_count) / period * period
  if left_out > 0
      and @early.stretch(start, Tally { good: Int.max_value(), bad: left_out }).stop is some(stop) {
    start = stop
    tally = Tally { bad: tally.bad % period }
  }

  loop {
    decreases (1 << 48) - start

    stretch = @early.stretch(start, tally.room_before_fading())
    tally = tally.plus(stretch.counts)
    stop = stretch.stop else return tally
    tally.count(is_bad: @early.get(stop).bad > 0)
    start = stop + 1
  }
}

// Says of each verdict between this place and the next that's awaited whether it's bad.
pub fn History.verdicts_after(self, place: Size) -> List<Bool> {
  var verdicts = List<Bool>()
  for later in place + 1..@is_awaited.size {
    if @is_awaited[later] { break }
    if @is_bad_at(later) is some(is_bad) { verdicts.push(is_bad) }
  }

  verdicts
}

// Whether the early verdict at this place is bad, or none if there isn't one.
fn History.is_bad_at(self, place: Size) -> Bool? {
  found = @early.get(place)
  if found == (Tally {}) { none } else { found.bad > 0 }
}
