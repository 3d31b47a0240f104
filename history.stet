// Counts one class's verdicts in the order that its items were submitted.
//
// With many pools out, good items are cleared rounds before their bad neighbors are found. Fading
// in the order of the reports would then forget the good verdicts and keep the bad. So a verdict
// that comes early, ahead of an older item's, is kept at its item's place until its turn comes.

must not panic

import ./tally { Tally, bad_verdicts_to_fade }
import ./sums { Counts, Stretch, Sums, max_places }

// Early verdicts are counted again for each tally, so this limits the time that it takes. What came
// before this many bad ones would have been halved a dozen times.
const early_bad_verdicts_to_count = 256

// Where many items are still awaited, the verdicts so far are mostly the good ones, and counting
// them would halve the rate. But a pool that stays out mustn't hold up all that follow. So awaited
// items are only passed over when they're far behind, by either of these measures.
const verdicts_to_pass_each = 64
const bad_verdicts_to_pass_any = 32

// What's at a place whose item was withdrawn, or whose verdict a tally has replaced.
const no_verdict = Counts { closed: 1 }

pub type History {
  // Whether the item at each place is still to get its verdict.
  pub readonly is_awaited: List<Bool> = [],
  // The place of the oldest of those.
  front: Size = 0,
  // This has the verdicts before the front, and `early` has all that's known after it.
  pub readonly counted: Tally,
  early: Sums = Sums.new(),
}
  claim @front <= @is_awaited.size
  claim every place in 0..@front { not @is_awaited[place] }

pub fn History.new(counted: Tally) -> History { History { counted } }

// Whether every item has its verdict or was withdrawn.
pub fn History.is_finished(self) -> Bool { @front == @is_awaited.size }

// Returns the place of an item that has just been submitted.
pub fn History.admit(edit self) -> Size {
  @is_awaited.push(true)
  @is_awaited.size - 1
}

// Admits an item from a save, along with what `early_verdicts_behind` said of it.
pub fn History.readmit(edit self, early_verdicts: [Bool]) -> Size {
  claim result == old @is_awaited.size and only_adds(old self, self, result)

  place = @admit()
  for is_bad in early_verdicts {
    later = @admit()
    @record(later, is_bad)
  }

  place
}

pub fn History.has_early_verdicts(self) -> Bool { @early.total().verdicts() > 0 }

pub fn History.record(edit self, place: Size, is_bad: Bool) {
  proved require @is_awaited.get(place) == true
  claim @is_awaited == (old @is_awaited).with_item_at(place, false)

  @close(place, Counts { good: Int(not is_bad), bad: Int(is_bad), closed: 1 })
}

pub fn History.withdraw(edit self, place: Size) {
  proved require @is_awaited.get(place) == true
  claim @is_awaited == (old @is_awaited).with_item_at(place, false)

  @close(place, no_verdict)
}

// Stops awaiting an item. Its verdict, if it has one, is counted now unless it's early.
fn History.close(edit self, place: Size, counts: Counts) {
  proved require @is_awaited.get(place) == true and counts.is_at_most(1)
  claim @is_awaited == (old @is_awaited).with_item_at(place, false)

  @is_awaited[place] = false
  if place != @front {
    @early.set(place, counts)
    return
  }

  if verdict_in(counts) is some(is_bad) { @counted.count(is_bad) }
  @front += 1

  // It's now the turn of those that were only waiting for this one.
  while @front < @is_awaited.size and not @is_awaited[@front] {
    if verdict_in(@early.get(@front)) is some(is_bad) { @counted.count(is_bad) }
    @early.set(@front, Counts {})
    @front += 1
  }
}

// Puts a tally in place of all the verdicts so far, early or not.
pub fn History.start_over(edit self, tally: Tally) {
  @counted = tally
  var start = @front
  while @next_verdict(start) is some(place) {
    decreases max_places - start

    @early.set(place, no_verdict)
    start = place + 1
  }
}

// Counts on from the front to the horizon, as if the items that are still awaited weren't there.
pub fn History.tally(self) -> Tally {
  if not @has_early_verdicts() { return @counted }
  (tally, start) = @skip_faded() else (@counted, @front)
  @count_early(tally, first: start, end: @horizon() else @is_awaited.size)
}

// Skips the oldest early verdicts if there are too many to count. It returns the tally to go on
// from, and the place of the first verdict that's left.
fn History.skip_faded(self) -> (Tally, Size)? {
  // Halving takes 32 bad verdicts down to 16, so it comes round once for every 16. Skipping only
  // whole periods of 16 lets the later halvings fall where they would have.
  period = bad_verdicts_to_fade / 2
  skipped_bad = (@early.total().bad - early_bad_verdicts_to_count) / period * period
  if skipped_bad <= 0 { return none }
  start = try @early.stretch(@front, (found, _) => found.bad <= skipped_bad).stop

  // The counts so far would have faded away, so they're dropped. All that's kept is how far the bad
  // count is into its period, since that decides where the later halvings fall.
  (Tally { bad: @counted.bad % period }, start)
}

// Adds the early verdicts from `first` up to `end` to a tally. It adds whole stretches at once, and
// only counts a verdict by itself where the tally may fade.
fn History.count_early(self, before: Tally, first: Size, end: Size) -> Tally {
  var tally = before, start = first
  loop {
    decreases max_places - start

    room = tally.room_before_fading()
    Stretch { counts, stop } = @early.stretch(start, (found, size) => {
      start + size <= end and found.good <= room.good and found.bad <= room.bad
    })

    tally = Tally { good: tally.good + counts.good, bad: tally.bad + counts.bad }
    place = stop else return tally
    if place >= end { return tally }
    tally.count(is_bad: @early.get(place).bad > 0)
    start = place + 1
  }
}

// The first awaited place that isn't to be passed over. Those before the first verdict always are.
fn History.horizon(self) -> Size? {
  total = @early.total()
  far_behind = @early.stretch(try @next_verdict(@front), (found, size) => {
    total.verdicts() - found.verdicts() >= verdicts_to_pass_each * (size - found.closed)
      or total.bad - found.bad >= bad_verdicts_to_pass_any
  })

  @early.stretch(try far_behind.stop, (found, size) => found.closed == size).stop
}

fn History.next_verdict(self, start: Size) -> Size? {
  @early.stretch(start, (found, _) => found.verdicts() == 0).stop
}

// Says of each verdict between this place and the next that's awaited whether it's bad.
pub fn History.early_verdicts_behind(self, place: Size) -> List<Bool> {
  var verdicts = List<Bool>()
  for later in place + 1..@is_awaited.size {
    if @is_awaited[later] { break }
    if verdict_in(@early.get(later)) is some(is_bad) { verdicts.push(is_bad) }
  }

  verdicts
}

// Whether the verdict in one place's counts is bad, or none if there isn't one.
fn verdict_in(counts: Counts) -> Bool? {
  if counts.verdicts() == 0 { none } else { counts.bad > 0 }
}

// The claims above are written in these terms.

// Whether this place is now awaited, along with just those that were.
pub spec fn only_adds(before: History, after: History, place: Int) -> Bool {
  after.is_awaited.get(place) == true and every other: Int {
    other == place
      or (after.is_awaited.get(other) == true) == (before.is_awaited.get(other) == true)
  }
}
