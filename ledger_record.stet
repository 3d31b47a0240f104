// Takes a ledger down to plain data for a save, and builds one again from data that may be forged.

part of ledger

// All that a ledger knows, except for the names of its undecided items. The rest is worked out.
pub data Record {
  limit: PoolLimit,
  confirms: Bool,
  verdicts: List<Verdict>,
  tests: Map<Int, Test>,
  groups: Map<Int, Group>,
  proposed: Size,
}

pub fn Ledger.record(self) -> Record {
  Record {
    limit: @limit,
    confirms: @confirms,
    verdicts: @verdicts,
    tests: @tests,
    groups: @groups,
    proposed: @proposed,
  }
}

// Returns none unless these make a ledger that keeps all of its rules.
pub fn Ledger.restore(take record: Record, undecided: [Text]) -> Ledger? {
  if not record.has_valid_pools() { return none }
  statuses = try record.statuses(undecided)
  if not record.has_valid_evidence(statuses) { return none }

  Record { limit, confirms, verdicts, tests, groups, proposed } = take record
  waiting = statuses.count((_, status) => status is :waiting)
  numbered = groups.size + tests.size
  Ledger { limit, confirms, statuses, tests, verdicts, waiting, groups, proposed, numbered }
}

// Whether each number in use stands for one test or one group, whose sizes are allowed.
fn Record.has_valid_pools(self) -> Bool {
  numbered = @groups.size + @tests.size
  for number in 0..numbered {
    if not @groups.has(number) and not @tests.has(number) { return false }
  }

  fewest_suspects = if @confirms { 1 } else { 2 }
  @proposed <= numbered
    and @tests.all((number, found) => {
      0 <= number < @proposed and not @groups.has(number) and 1 <= found.items.size <= @limit
    })
    and @groups.all((number, group) => {
      0 <= number < numbered
        and group.pool_size <= group.members.size <= @limit
        and if number < @proposed {
          group.pool_size >= 1
        } else {
          group.pool_size == 0 and group.members.size >= fewest_suspects
        }
    })
}

// Works out where each item stands. It returns none if an item is in two places, or is in a group
// without being undecided.
fn Record.statuses(self, undecided: [Text]) -> Map<Text, Status>? {
  var statuses = Map<Text, Status>()
  for item in undecided {
    if statuses.put(item, :waiting) is not none { return none }
  }

  for number, group in @groups {
    for item in group.members {
      if statuses.put(item, :held(number)) is not some(:waiting) { return none }
    }
  }

  for at, verdict in @verdicts {
    if statuses.put(verdict.item, :decided(at)) is not none { return none }
  }

  statuses
}

// Whether the tests show every verdict and every group of suspects.
fn Record.has_valid_evidence(self, statuses: Map<Text, Status>) -> Bool {
  // This gives the pool in which each item passed, which has to be the one that its verdict names.
  var passes = Map<Text, Int>()
  for number, found in @tests {
    if found.outcome == :failed { continue }
    for item in found.items {
      some(:decided(at)) = statuses.get(item) else return false
      if @verdicts[at].finding == :bad or @verdicts[at].tests != [number] { return false }
      passes[item] = number
    }
  }

  // No suspect has passed, and none is in two places, so a failed pool can only be good evidence
  // once. That keeps the time linear, however often a forgery names a large pool.
  @groups.all((_, group) => {
    group.pool_size == group.members.size or @leaves(passes, group.evidence, group.members)
  })
    and @verdicts.all(verdict => match verdict.finding {
      :good => passes.has(verdict.item)
      :bad => @leaves(passes, verdict.tests, [verdict.item])
        and (not @confirms or (verdict.tests is [number] and @tests[number].items.size == 1))
    })
}

// Whether the first of these pools failed, and the others passed and left just these suspects.
fn Record.leaves(self, passes: Map<Text, Int>, evidence: [Int], suspects: [Text]) -> Bool {
  first = evidence.first() else return false
  failure = @tests.get(first) else return false
  named = Set.of(evidence)
  left = failure.items.filter(item => not (passes.get(item) is some(number) and named.has(number)))
  failure.outcome == :failed
    and evidence[1..].all(number => @tests.get(number)?.outcome == Outcome.passed)
    and Set.of(left) == Set.of(suspects)
}
