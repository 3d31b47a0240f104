// Learns how often each class's items are bad.
//
// It counts verdicts, and not tests. An item that a split sends back isn't counted, since nothing
// was learned about it, and so the counts aren't biased by how the items were pooled.
import ./history { History }
import ./tally { Tally }

pub type Rates {
  pub readonly tallies: Map<Text, Tally> = Map(),
  // A class only has a history while it has items that await their verdicts.
  pub readonly histories: Map<Text, History> = Map(),
}

pub fn Rates.new(take tallies: Map<Text, Tally> = Map()) -> Rates { Rates { tallies } }

pub fn Rates.tally(self, class: Str) -> Tally { @tallies.get(class) else Tally {} }
pub fn Rates.of(self, class: Str) -> F64 { @tally(class).rate() }

pub fn Rates.set(edit self, class: Str, tally: Tally) {
  claim @tallies.get(class) == tally and only_changes(old self, self, class)
  claim awaits_the_same(old self, self)

  @tallies[class] = tally
  if edit @histories.get(class) is some(found) { found.start_over(tally) }
}

// Returns the place in its class of an item that has just been submitted.
pub fn Rates.admit(edit self, class: Str) -> Size {
  claim @awaits(class, result) and not (old self).awaits(class, result)
  claim only_moves(old self, self, class, result) and identical(@tallies, old @tallies)

  if edit @histories.get(class) is some(found) { return found.admit() }
  @histories.get_or_insert(class, History.new(@tally(class))).admit()
}

// The class's tally doesn't show this until `recount`, so that a pool's verdicts can share one.
pub fn Rates.record(edit self, class: Str, place: Size, is_bad: Bool) {
  // The second of these implies the first. But `stet test --thorough` retries a test's calls with
  // other text, and can't evaluate the second, so it needs the first to rule out unknown classes.
  require @histories.has(class)
  proved require @awaits(class, place)
  claim only_moves(old self, self, class, place) and identical(@tallies, old @tallies)

  @histories[class].record(place, is_bad)
}

pub fn Rates.recount(edit self, class: Str) {
  claim only_changes(old self, self, class) and awaits_the_same(old self, self)

  found = @histories.get(class) else return
  @tallies[class] = found.tally()
  @drop_if_finished(class)
}

// This can change the class's tally, by the verdicts that the item was holding back.
pub fn Rates.withdraw(edit self, class: Str, place: Size) {
  proved require @awaits(class, place)
  claim only_changes(old self, self, class) and only_moves(old self, self, class, place)
  claim (old self).has_early_verdicts(class) or identical(@tallies, old @tallies)

  edit found = @histories[class]
  had_early_verdicts = found.has_early_verdicts()
  found.record(place, none)
  if had_early_verdicts { @recount(class) } else { @drop_if_finished(class) }
}

fn Rates.drop_if_finished(edit self, class: Str) {
  proved require @histories.has(class)

  if @histories[class].is_finished() { _ = @histories.swap_remove(class) }
}

// Puts back the part of a class's tally that a save has as final.
pub fn Rates.restore_counted(edit self, class: Str, counted: Tally) {
  claim identical(@tallies, old @tallies) and awaits_the_same(old self, self)

  if edit @histories.get(class) is some(found) { found.counted = counted }
}

// The claims above are written in these terms.

// Whether every other class has the counts that it had.
spec fn only_changes(before: Rates, after: Rates, class: Text) -> Bool {
  every other: Text {
    other == class or after.tallies.get(other) == before.tallies.get(other)
  }
}

pub spec fn Rates.awaits(self, class: Text, place: Int) -> Bool {
  @histories.get(class) is some(found) and found.is_awaited.get(place) == true
}

pub spec fn Rates.has_early_verdicts(self, class: Text) -> Bool {
  @histories.get(class) is some(found) and found.has_early_verdicts()
}

spec fn awaits_the_same(before: Rates, after: Rates) -> Bool {
  every class: Text {
    every place: Int { after.awaits(class, place) == before.awaits(class, place) }
  }
}

// Whether each place other than this one is awaited just as it was.
spec fn only_moves(before: Rates, after: Rates, class: Text, place: Int) -> Bool {
  every other: Text {
    every at: Int {
      (other == class and at == place) or after.awaits(other, at) == before.awaits(other, at)
    }
  }
}
