// Learns how often each class's items are bad.
//
// It counts verdicts, and not tests. An item that a split sends back isn't counted, since nothing
// was learned about it, and so the counts aren't biased by how the items were pooled.

// A class starts as if five items had been seen and half of one was bad. So a new class is pooled
// at once, at a risk of one in ten, and a few verdicts are enough to overrule that.
const assumed_items = 5.0
const assumed_bad = 0.5

// Once a class has this many bad verdicts, both its counts are halved, so that a long past can't
// hide a change in its rate. A rate's precision depends on the bad verdicts, so counting those
// gives a safe class the long memory that it needs, and a risky one a short memory.
const bad_verdicts_to_fade = 32

// The verdicts that a class's rate is based on.
pub data Tally { good: Count = 0, bad: Count = 0 }

pub type Count = Int where it >= 0

// The estimated chance that the class's next item is bad.
pub fn Tally.rate(self) -> F64 {
  (F64(@bad) + assumed_bad) / (F64(@good) + F64(@bad) + assumed_items)
}

pub type Rates { pub readonly tallies: Map<Text, Tally> = Map() }

pub fn Rates.new() -> Rates { Rates {} }

pub fn Rates.of(self, class: Str) -> F64 { (@tallies.get(class) else Tally {}).rate() }

pub fn Rates.set(edit self, class: Str, tally: Tally) { @tallies[class] = tally }

pub fn Rates.record(edit self, class: Str, is_bad: Bool) {
  edit tally = @tallies.get_or_insert(class, Tally {})

  // A count that was set by hand may be at the top of its range, so this fades first.
  if tally.bad >= bad_verdicts_to_fade or tally.good == Int.max_value() {
    tally = Tally { good: tally.good / 2, bad: tally.bad / 2 }
  }

  if is_bad { tally.bad += 1 } else { tally.good += 1 }
}
