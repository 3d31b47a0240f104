// Learns how often each class's items are bad.
//
// It counts verdicts, and not tests. An item that a split sends back isn't counted, since nothing
// was learned about it, and so the counts aren't biased by how the items were pooled.
import bytes { Bytes }

import ./history { History }
import ./tally { Tally }

// What a save needs to count again the verdicts that came early, ahead of an older item's.
pub data EarlyVerdicts {
  // For an undecided item, whether each verdict is bad, up to its class's next undecided item.
  behind_item: Map<Text, List<Bool>> = Map(),
  // A class's tally without those verdicts, where that differs.
  counted: Map<Text, Tally> = Map(),
}

// Saves have the field under this name, so it can never change there.
pub EarlyVerdicts is Bytes { behind_item as "verdicts_after" }

pub type Rates {
  pub readonly tallies: Map<Text, Tally> = Map(),
  // A class only has a history while it has items that await their verdicts.
  pub readonly histories: Map<Text, History> = Map(),
}

pub fn Rates.new(take tallies: Map<Text, Tally> = Map()) -> Rates { Rates { tallies } }

pub fn Rates.tally(self, class: Str) -> Tally { @tallies.get(class) else Tally {} }
pub fn Rates.of(self, class: Str) -> F64 { @tally(class).rate() }

pub fn Rates.set(edit self, class: Str, tally: Tally) {
  claim @tallies.get(class) == tally and only_changes(old self, self, class)
  claim awaits_the_same(old self, self)

  @tallies[class] = tally
  if edit @histories.get(class) is some(found) { found.start_over(tally) }
}

// Returns the place in its class of an item that has just been submitted.
pub fn Rates.admit(edit self, class: Str) -> Size {
  claim @awaits(class, result) and not (old self).awaits(class, result)
  claim only_moves(old self, self, class, result) and identical(@tallies, old @tallies)

  if edit @histories.get(class) is some(found) { return found.admit() }
  @histories.get_or_insert(class, History.new(@tally(class))).admit()
}

// The class's tally doesn't show this until `recount`, so that a pool's verdicts can share one.
pub fn Rates.record(edit self, class: Str, place: Size, is_bad: Bool) {
  // The second of these implies the first. But `stet test --thorough` retries a test's calls with
  // other text, and can't evaluate the second, so it needs the first to rule out unknown classes.
  require @histories.has(class)
  proved require @awaits(class, place)
  claim only_moves(old self, self, class, place) and identical(@tallies, old @tallies)

  @histories[class].record(place, is_bad)
}

pub fn Rates.recount(edit self, class: Str) {
  claim only_changes(old self, self, class) and awaits_the_same(old self, self)

  found = @histories.get(class) else return
  @tallies[class] = found.tally()
  @drop_if_finished(class)
}

// This can change the class's tally, by the verdicts that the item was holding back.
pub fn Rates.withdraw(edit self, class: Str, place: Size) {
  proved require @awaits(class, place)
  claim only_changes(old self, self, class) and only_moves(old self, self, class, place)
  claim (old self).has_early_verdicts(class) or identical(@tallies, old @tallies)

  edit found = @histories[class]
  had_early_verdicts = found.has_early_verdicts()
  found.withdraw(place)
  if had_early_verdicts { @recount(class) } else { @drop_if_finished(class) }
}

fn Rates.drop_if_finished(edit self, class: Str) {
  proved require @histories.has(class)

  if @histories[class].is_finished() { _ = @histories.swap_remove(class) }
}

pub fn Rates.early_verdicts_behind(self, class: Str, place: Size) -> List<Bool> {
  proved require @histories.has(class)

  @histories[class].early_verdicts_behind(place)
}

// Gathers the early verdicts for a save, given each item that has some behind it. The order of the
// maps mustn't depend on the planner's past, or a restart would change a save.
pub fn Rates.early_verdicts(self, behind_item: [(Text, List<Bool>)]) -> EarlyVerdicts {
  counted = @histories.filter_map((class, found) => {
    if found.counted == @tally(class) { none } else { (copy class, found.counted) }
  })

  EarlyVerdicts {
    behind_item: Map.of_pairs(behind_item.sorted_by(pair => pair.0[..])),
    counted: Map.of_pairs(counted.sorted_by(pair => pair.0[..])),
  }
}

// Admits an item from a save, along with the early verdicts behind it. The saved tally already
// shows those that it should, so nothing is recounted.
pub fn Rates.readmit(edit self, item: Str, class: Str, saved: EarlyVerdicts) -> Size {
  claim @awaits(class, result) and not (old self).awaits(class, result)
  claim only_moves(old self, self, class, result) and identical(@tallies, old @tallies)

  behind = if saved.behind_item.get(item) is some(verdicts) { verdicts[..] } else { [] }
  if edit @histories.get(class) is some(found) { return found.readmit(behind) }
  counted = saved.counted.get(class) else @tally(class)
  @histories.get_or_insert(class, History.new(counted)).readmit(behind)
}

// The claims above are written in these terms.

// Whether every other class has the counts that it had.
spec fn only_changes(before: Rates, after: Rates, class: Text) -> Bool {
  every other: Text {
    other == class or after.tallies.get(other) == before.tallies.get(other)
  }
}

pub spec fn Rates.awaits(self, class: Text, place: Int) -> Bool {
  @histories.get(class) is some(found) and found.is_awaited.get(place) == true
}

pub spec fn Rates.has_early_verdicts(self, class: Text) -> Bool {
  @histories.get(class) is some(found) and found.has_early_verdicts()
}

spec fn awaits_the_same(before: Rates, after: Rates) -> Bool {
  every class: Text {
    every place: Int { after.awaits(class, place) == before.awaits(class, place) }
  }
}

// Whether each place other than this one is awaited just as it was.
spec fn only_moves(before: Rates, after: Rates, class: Text, place: Int) -> Bool {
  every other: Text {
    every at: Int {
      (other == class and at == place) or after.awaits(other, at) == before.awaits(other, at)
    }
  }
}
