// Ranks the classes that have items waiting, by the age and the risk of each one's front item.
import sorted { SortedMap }

// A risk's bits, which sort as the risk does, and then an arrival.
pub type Rank = (u64, Int)

pub type Fronts {
  // This gives a front's class by its arrival.
  by_age: SortedMap<Int, Text> = SortedMap.new(),
  by_risk: SortedMap<Rank, ()> = SortedMap.new(),
  pub readonly ranks: ProofOnly<SpecMap<Text, Rank>> = proof_only(SpecMap<Text, Rank>()),
}
  claim @by_age.is_valid() and @by_risk.is_valid() and @by_risk.size == @by_age.size

  // Both rankings have every front, and nothing else.
  claim every class: Text {
    if @ranks.get(class) is some(rank) { @by_age.get(rank.1) == class and @by_risk.has(rank) }
  }
  claim every entry in @by_age.entries() {
    @ranks.get(entry.value) is some(rank) and rank.1 == entry.key
  }
  claim every entry in @by_risk.entries() {
    @by_age.get(entry.key.1) is some(class) and @ranks.get(class) == entry.key
  }

pub fn Fronts.new() -> Fronts { Fronts {} }

pub fn Fronts.count(self) -> Int { @by_age.size }

pub fn Fronts.add(edit self, class: Str, rank: Rank) {
  // A SortedMap panics beyond this size.
  require @count() < 1 << 48
  proved require not @ranks.has(class)
  proved require every other: Text { @ranks.get(other)?.1 != rank.1 }
  claim never panics
  claim @ranks == (old @ranks).with_entry(class, rank) and @count() == (old self).count() + 1

  _ = @by_age.put(rank.1, class)
  _ = @by_risk.put(rank, ())
  @ranks = proof_only(@ranks.with_entry(class, rank))
}

pub fn Fronts.remove(edit self, class: Str, rank: Rank) {
  proved require @ranks.get(class) == rank
  claim @ranks == (old @ranks).without(class) and @count() == (old self).count() - 1

  _ = @by_age.remove(rank.1)
  _ = @by_risk.remove(rank)
  @ranks = proof_only(@ranks.without(class))
}

pub fn Fronts.oldest_class(self) -> Text? {
  claim if result is some(class) {
    @ranks.get(class) is some(oldest) and every other: Text {
      if @ranks.get(other) is some(rank) { oldest.1 <= rank.1 }
    }
  } else {
    every class: Text { not @ranks.has(class) }
  }

  @by_age.first()?.value
}

pub fn Fronts.safest_class(self) -> Text? {
  claim if result is some(class) {
    @ranks.has(class)
  } else {
    every class: Text { not @ranks.has(class) }
  }

  (_, arrival) = (try @by_risk.first()).key
  @by_age.get(arrival) else never
}
