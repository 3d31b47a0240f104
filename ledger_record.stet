// Takes a ledger down to plain data for a save, and builds one again from data that may be forged.
//
// Each function whose name starts with `check` refuses one kind of forgery. Its claim names the
// spec function that states the rule, which shares no code with it.

part of ledger

// All that a ledger knows, except for the names of its undecided items. The rest is worked out.
pub data Record {
  limit: PoolLimit,
  confirms: Bool,
  verdicts: List<Verdict>,
  tests: Map<Int, Test>,
  groups: Map<Int, Group>,
  proposed: Size,
  // A save from before items could be withdrawn has neither of these.
  withdrawn: Set<Text> = Set(),
  skipped: Size = 0,
}

pub fn Ledger.record(self) -> Record {
  Record {
    limit: @limit,
    confirms: @confirms,
    verdicts: @verdicts,
    tests: @tests,
    groups: @groups,
    proposed: @proposed,
    withdrawn: @withdrawn,
    skipped: @skipped,
  }
}

// Returns none unless these make a ledger that keeps all of its rules.
pub fn Ledger.restore(take record: Record, undecided: [Text]) -> Ledger? {
  claim if result is some(restored) {
    identical(restored.record(), old record)
      and are_distinct(undecided)
      and undecided.size <= restored.statuses.size
      and every item: Text { restored.is_undecided(item) == undecided.has(item) }
  }

  claim every expected: Map<Text, Status> {
    if (old record).is_valid(expected, undecided) {
      result is some(restored) and restored.statuses == expected
    }
  }

  claim if result is some(restored) { restored.honors_tests() }

  if not record.check_pools() { return none }
  statuses = try record.checked_statuses(undecided)

  // This spares a long search for the first claim.
  prove every item: Text {
    undecided.has(item) == (statuses.has(item) and statuses.get(item) is not some(:decided(_)))
  }

  if record.withdrawn.any(item => statuses.has(item)) { return none }
  if not record.check_tests_honored(statuses) { return none }
  passes = passes_in(record.tests)
  prove record.no_suspect_is_in(passes)
  if not record.check_evidence(passes) { return none }

  Record { limit, confirms, verdicts, tests, groups, proposed, withdrawn, skipped } = take record
  waiting = statuses.count((_, status) => status is :waiting)
  formed = groups.size + tests.size + skipped
  next_turn = first_turn(groups, proposed, formed)
  Ledger {
    limit,
    confirms,
    statuses,
    withdrawn,
    tests,
    verdicts,
    waiting,
    groups,
    proposed,
    next_turn,
    formed,
    skipped,
  }
}

// Whether each number in use stands for one test or one group, whose sizes are allowed.
fn Record.check_pools(self) -> Bool {
  claim result == @pools_are_valid()

  // This keeps the search for the next turn short, whatever numbers a forgery gives its groups.
  if @skipped > @withdrawn.size { return false }

  formed = @groups.size + @tests.size + @skipped
  for number in 0..@proposed {
    if not @groups.has(number) and not @tests.has(number) { return false }
  }

  fewest_suspects = if @confirms { 1 } else { 2 }
  @proposed <= formed
    and @tests.all((number, found) => {
      0 <= number < @proposed and not @groups.has(number) and 1 <= found.items.size <= @limit
    })
    and @groups.all((number, group) => {
      0 <= number < formed
        and group.pool_size <= group.members.size <= @limit
        and if number < @proposed {
          group.pool_size >= 1
        } else {
          group.pool_size == 0 and group.members.size >= fewest_suspects
        }
    })
}

// Works out where each item stands. It returns none if an item is in two places, or is in a group
// without being undecided.
fn Record.checked_statuses(self, undecided: [Text]) -> Map<Text, Status>? {
  claim if result is some(statuses) {
    @is_placed_by(statuses, undecided) and undecided.size <= statuses.size
  }

  claim every expected: Map<Text, Status> {
    if @is_placed_by(expected, undecided) { result is some(statuses) and statuses == expected }
  }

  var statuses = Map<Text, Status>()
  for at, item in undecided {
    invariant statuses.size == at and are_distinct(undecided[..at])
    invariant every name: Text {
      statuses.get(name) == if undecided[..at].has(name) { some(Status.waiting) } else { none }
    }

    if statuses.put(item, :waiting) is not none { return none }
  }

  for number, group in @groups {
    invariant statuses.size == undecided.size
    invariant every item: Text { statuses.has(item) == undecided.has(item) }
    invariant every item, status in statuses {
      status is :waiting
        or (status is :held(holder, at)
          and not _rest.has(holder)
          and @groups.get(holder) is some(found)
          and found.members.get(at) == item)
    }

    invariant every done, found in @groups {
      _rest.has(done) or holds(statuses, done, found.members)
    }

    if not hold_all(edit statuses, group.members, number) { return none }
  }

  spec undecided_statuses = statuses
  for at, verdict in @verdicts {
    invariant statuses.size == undecided.size + at
    invariant every item in undecided { statuses.get(item) == undecided_statuses.get(item) }
    invariant every done in 0..at { statuses.get(@verdicts[done].item) == Status.decided(done) }
    invariant every item, status in statuses {
      undecided.has(item)
        or (status is :decided(done) and 0 <= done < at and @verdicts[done].item == item)
    }

    if statuses.put(verdict.item, :decided(at)) is not none { return none }
  }

  statuses
}

// Returns false unless each of these items was waiting, and is named once.
fn hold_all(edit statuses: Map<Text, Status>, items: [Text], number: Int) -> Bool {
  claim result
    == (are_distinct(items) and every item in items { (old statuses).get(item) is some(:waiting) })
  claim if result {
    only_holds(old statuses, statuses, items, number) and statuses.size == old statuses.size
  }

  for at, item in items {
    invariant only_holds(old statuses, statuses, items[..at], number)

    if statuses.put(item, :held(number, at)) is not some(:waiting) { return false }
  }

  true
}

// Whether each item that passed, or failed alone, has its verdict from that test.
fn Record.check_tests_honored(self, statuses: Map<Text, Status>) -> Bool {
  claim result == are_honored(@tests, statuses, @verdicts)

  @tests.all((number, found) => {
    if found.outcome == :failed and found.items.size > 1 { return true }
    finding: Finding = if found.outcome == :failed { :bad } else { :good }
    found.items.all(item => {
      some(:decided(at)) = statuses.get(item) else return false
      verdict = @verdicts.get(at) else return false
      verdict.finding == finding and verdict.tests == [number]
    })
  })
}

// Gives a pool in which each item passed. If the tests are honored, no item passed in two.
fn passes_in(tests: Map<Int, Test>) -> Map<Text, Int> {
  claim every item, number in result { clears(tests, number, item) }
  claim every _, found in tests {
    found.outcome == :failed or every item in found.items { result.has(item) }
  }

  var passes = Map<Text, Int>()
  for number, found in tests {
    if found.outcome == :failed { continue }
    spec before = passes
    for at, item in found.items {
      invariant every name, _ in before { passes.has(name) }
      invariant every name in found.items[..at] { passes.has(name) }

      passes[item] = number
    }
  }

  passes
}

// Whether the tests show every verdict and every group of suspects.
fn Record.check_evidence(self, passes: Map<Text, Int>) -> Bool {
  proved require lists_passes(@tests, passes)
  claim if result { @evidence_is_valid() }
  claim if @evidence_is_valid() and @no_suspect_is_in(passes) { result }

  // No suspect has passed, and none is in two places, so a failed pool can only be good evidence
  // once. That keeps the time linear, however often a forgery names a large pool.
  @groups.all((_, group) => {
    group.pool_size == group.members.size or @leaves(passes, group.evidence, group.members)
  })
    and @verdicts.all(verdict => match verdict.finding {
      :good => verdict.tests is [number] and passes.get(verdict.item) == number
      :bad => @leaves(passes, verdict.tests, [verdict.item])
        and (not @confirms or (verdict.tests is [number] and @tests[number].items.size == 1))
    })
}

// Whether the first of these pools failed, and the others passed and left just these suspects.
fn Record.leaves(self, passes: Map<Text, Int>, evidence: [Int], suspects: [Text]) -> Bool {
  proved require lists_passes(@tests, passes)
  claim if result { incriminates(@tests, evidence, suspects) }
  claim if incriminates(@tests, evidence, suspects)
      and (every item in suspects { not passes.has(item) }) {
    result
  }

  first = evidence.first() else return false
  failure = @tests.get(first) else return false
  named = Set.of(evidence)
  left = failure.items.filter(item => not (passes.get(item) is some(number) and named.has(number)))
  failure.outcome == :failed
    and evidence[1..].all(number => @tests.get(number)?.outcome == Outcome.passed)
    and Set.of(left) == Set.of(suspects)
}

// The claims above are written in these terms.

pub spec fn Record.is_valid(self, statuses: Map<Text, Status>, undecided: [Text]) -> Bool {
  @pools_are_valid()
    and @is_placed_by(statuses, undecided)
    and (every item in @withdrawn { not statuses.has(item) })
    and are_honored(@tests, statuses, @verdicts)
    and @evidence_is_valid()
}

spec fn Record.no_suspect_is_in(self, passes: Map<Text, Int>) -> Bool {
  (every _, group in @groups {
    every item in group.members { not passes.has(item) }
  }) and every verdict in @verdicts { verdict.finding == :good or not passes.has(verdict.item) }
}

spec fn Record.pools_are_valid(self) -> Bool {
  formed = @groups.size + @tests.size + @skipped
  @proposed <= formed
    and @skipped <= @withdrawn.size
    and (every number in 0..@proposed { @groups.has(number) or @tests.has(number) })
    and (every number, found in @tests {
      0 <= number < @proposed and not @groups.has(number) and 1 <= found.items.size <= @limit
    })
    and every number, group in @groups {
      0 <= number < formed
        and group.pool_size <= group.members.size <= @limit
        and if number < @proposed {
          group.pool_size >= 1
        } else {
          group.pool_size == 0 and group.members.size >= if @confirms { 1 } else { 2 }
        }
    }
}

// Whether these are the statuses of exactly the undecided items and those that have verdicts.
spec fn Record.is_placed_by(self, statuses: Map<Text, Status>, undecided: [Text]) -> Bool {
  are_distinct(undecided)
    and (every item in undecided { statuses.get(item) is some(:waiting | :held(_, _)) })
    and (every number, group in @groups { holds(statuses, number, group.members) })
    and (every at, verdict in @verdicts { statuses.get(verdict.item) == Status.decided(at) })
    and every item, status in statuses {
      match status {
        :waiting => undecided.has(item)
        :held(number, at) => undecided.has(item)
          and @groups.get(number) is some(group)
          and group.members.get(at) == item
        :decided(at) => 0 <= at < @verdicts.size and @verdicts[at].item == item
      }
    }
}

spec fn Record.evidence_is_valid(self) -> Bool {
  (every _, group in @groups {
    group.pool_size == group.members.size or incriminates(@tests, group.evidence, group.members)
  })
    and every verdict in @verdicts {
      supports(@tests, verdict) and (not @confirms or is_confirmed(@tests, verdict))
    }
}

// Whether this gives the pool in which each item passed, and has no other items.
spec fn lists_passes(tests: Map<Int, Test>, passes: Map<Text, Int>) -> Bool {
  every item: Text {
    every number: Int { clears(tests, number, item) == (passes.get(item) == number) }
  }
}

// The record of a real ledger is valid, so `restore` never refuses one.
pub proof fn Ledger.has_valid_record(self, record: Record, undecided: [Text]) {
  require record == @record() and @honors_tests() and are_distinct(undecided)
  require every item: Text { @is_undecided(item) == undecided.has(item) }
  claim record.is_valid(@statuses, undecided)

  prove record.pools_are_valid()
  prove every item in undecided { @statuses.get(item) is some(:waiting | :held(_, _)) }
  prove every number, group in record.groups { holds(@statuses, number, group.members) }
  prove every at, verdict in record.verdicts { @statuses.get(verdict.item) == Status.decided(at) }
  prove every item, status in @statuses { status is :decided(_) or undecided.has(item) }
  prove every item, status in @statuses {
    if status is :held(number, at) {
      record.groups.get(number) is some(group) and group.members.get(at) == item
    }
  }

  prove record.is_placed_by(@statuses, undecided)
  prove are_honored(record.tests, @statuses, record.verdicts)
  prove every _, group in record.groups {
    group.pool_size == group.members.size
      or incriminates(record.tests, group.evidence, group.members)
  } by {
    equal_tests_agree(@tests, record.tests, group.evidence, group.members)
  }

  prove every verdict in record.verdicts { supports(record.tests, verdict) } by {
    equal_tests_agree(@tests, record.tests, verdict.tests, [verdict.item])
  }

  prove record.evidence_is_valid()
}

// A record leaves out nothing but the statuses, and what's counted from those.
pub proof fn Ledger.is_fixed_by_record(self, other: Ledger) {
  claim if @record() == other.record() and @statuses == other.statuses { self == other }

  if @statuses == other.statuses { permutation_of_equal_maps(@statuses, other.statuses) }
}

proof fn equal_tests_agree(
  a: Map<Int, Test>,
  b: Map<Int, Test>,
  evidence: [Int],
  suspects: [Text],
) {
  require a == b
  claim if incriminates(a, evidence, suspects) { incriminates(b, evidence, suspects) }
}
