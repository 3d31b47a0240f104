// Learns how often each class's items are bad.
//
// It counts verdicts, and not tests. An item that a split sends back isn't counted, since nothing
// was learned about it, and so the counts aren't biased by how the items were pooled.

// A class starts as if five items had been seen and half of one was bad. So a new class is pooled
// at once, at a risk of one in ten, and a few verdicts are enough to overrule that.
const assumed_items = 5.0
const assumed_bad = 0.5

// Once a class has this many bad verdicts, both its counts are halved, so that a long past can't
// hide a change in its rate. A rate's precision depends on the bad verdicts, so counting those
// gives a safe class the long memory that it needs, and a risky one a short memory.
internal const bad_verdicts_to_fade = 32

// The verdicts that a class's rate is based on.
pub data Tally { good: Count = 0, bad: Count = 0 }

pub type Count = Int where it >= 0

// The estimated chance that the class's next item is bad.
pub fn Tally.rate(self) -> F64 {
  (F64(@bad) + assumed_bad) / (F64(@good) + F64(@bad) + assumed_items)
}

internal fn Tally.count(edit self, is_bad: Bool) {
  claim adds_verdict(old self, self, is_bad)

  // A count that was set by hand may be at the top of its range, so this fades first.
  if @is_due_to_fade() { self = Tally { good: @good / 2, bad: @bad / 2 } }
  if is_bad { @bad += 1 } else { @good += 1 }
}

fn Tally.is_due_to_fade(self) -> Bool { @bad >= bad_verdicts_to_fade or @good == Int.max_value() }

// How many more verdicts of each kind can be counted, in any order, with no halving among them.
internal fn Tally.room_before_fading(self) -> Tally {
  if @is_due_to_fade() { return Tally {} }
  Tally { good: Int.max_value() - 1 - @good, bad: bad_verdicts_to_fade - 1 - @bad }
}

internal fn Tally.plus(self, other: Tally) -> Tally {
  proved require @good + other.good <= Int.max_value() and @bad + other.bad <= Int.max_value()

  Tally { good: @good + other.good, bad: @bad + other.bad }
}

pub type Rates { pub readonly tallies: Map<Text, Tally> = Map() }

pub fn Rates.new(take tallies: Map<Text, Tally> = Map()) -> Rates { Rates { tallies } }

pub fn Rates.of(self, class: Str) -> F64 { (@tallies.get(class) else Tally {}).rate() }

pub fn Rates.set(edit self, class: Str, tally: Tally) {
  claim @tallies.get(class) == tally and only_changes(old self, self, class)

  @tallies[class] = tally
}

pub fn Rates.record(edit self, class: Str, is_bad: Bool) {
  claim @tallies.get(class) is some(after)
    and adds_verdict((old @tallies).get(class) else Tally {}, after, is_bad)
  claim only_changes(old self, self, class)

  @tallies.get_or_insert(class, Tally {}).count(is_bad)
}

// The claims above are written in these terms.

// The rule in NOTES.md. It spells out the 32, so that a slip in the constant can't change both.
spec fn adds_verdict(before: Tally, after: Tally, is_bad: Bool) -> Bool {
  fades = before.bad >= 32 or before.good == Int.max_value()
  good = if fades { before.good / 2 } else { before.good }
  bad = if fades { before.bad / 2 } else { before.bad }
  if is_bad {
    after.good == good and after.bad == bad + 1
  } else {
    after.good == good + 1 and after.bad == bad
  }
}

// Whether every other class has the counts that it had.
spec fn only_changes(before: Rates, after: Rates, class: Text) -> Bool {
  every other: Text {
    other == class or after.tallies.get(other) == before.tallies.get(other)
  }
}
