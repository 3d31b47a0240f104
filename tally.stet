// One class's counts of good and bad verdicts, how they fade, and the rate that they give.

// A class starts as if five items had been seen and half of one was bad. So a new class is pooled
// at once, at a risk of one in ten, and a few verdicts are enough to overrule that.
const assumed_items = 5.0
const assumed_bad = 0.5

// Once a class has this many bad verdicts, both its counts are halved, so that a long past can't
// hide a change in its rate. A rate's precision depends on the bad verdicts, so counting those
// gives a safe class the long memory that it needs, and a risky one a short memory.
internal const bad_verdicts_to_fade = 32

// The verdicts that a class's rate is based on.
pub data Tally { good: Count = 0, bad: Count = 0 }

pub type Count = Int where it >= 0

// The estimated chance that the class's next item is bad.
pub fn Tally.rate(self) -> F64 {
  (F64(@bad) + assumed_bad) / (F64(@good) + F64(@bad) + assumed_items)
}

internal fn Tally.count(edit self, is_bad: Bool) {
  claim adds_verdict(old self, self, is_bad)

  // A count that was set by hand may be at the top of its range, so this fades first.
  if @is_due_to_fade() { self = Tally { good: @good / 2, bad: @bad / 2 } }
  if is_bad { @bad += 1 } else { @good += 1 }
}

fn Tally.is_due_to_fade(self) -> Bool { @bad >= bad_verdicts_to_fade or @good == Int.max_value() }

// How many more verdicts of each kind can be counted, in any order, with no halving among them.
internal fn Tally.room_before_fading(self) -> Tally {
  if @is_due_to_fade() { return Tally {} }
  Tally { good: Int.max_value() - 1 - @good, bad: bad_verdicts_to_fade - 1 - @bad }
}

// The claims above are written in these terms.

// The rule in README.md's "How it learns". It spells out the 32, so that a slip in the constant
// can't change both.
spec fn adds_verdict(before: Tally, after: Tally, is_bad: Bool) -> Bool {
  fades = before.bad >= 32 or before.good == Int.max_value()
  good = if fades { before.good / 2 } else { before.good }
  bad = if fades { before.bad / 2 } else { before.bad }
  if is_bad {
    after.good == good and after.bad == bad + 1
  } else {
    after.good == good + 1 and after.bad == bad
  }
}
