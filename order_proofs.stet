// Why steps lead toward the best order. None of this is compiled.

part of order

proof fn the_first_are_the_best<Item: Exact>(
  ranked: [Item],
  items: [Item],
  count: Int,
  score: fn(Item) -> F64,
) {
  require 0 <= count <= ranked.size
  require every item in items { ranked.has(item) }
  require every lower in 0..ranked.size {
    every upper in 0..=lower { score(ranked[upper]) >= score(ranked[lower]) }
  }

  claim are_the_best(ranked[..count], items, score)
}

proof fn neighbors_settle_all<Item: Exact>(lineup: [Item], shown: Int, score: fn(Item) -> F64) {
  require shown <= lineup.size
  require shown <= 0 or every lower in 1..lineup.size {
    score(lineup[min(lower, shown) - 1]) >= score(lineup[lower])
  }

  claim is_settled(lineup, shown, score)

  if shown > 0 and lineup.size > 1 {
    neighbors_settle_all(lineup[..lineup.size - 1], min(shown, lineup.size - 1), score)
  }
}

// Of any two items that have changed order, the one that's now ahead scores higher.
spec fn only_better_passed<Item: Exact>(
  start: [Item],
  lineup: [Item],
  score: fn(Item) -> F64,
) -> Bool {
  every lower in 0..lineup.size {
    every upper in 0..lower {
      score(lineup[upper]) > score(lineup[lower]) or is_ahead(start, lineup[upper], lineup[lower])
    }
  }
}

spec fn is_ahead<Item: Exact>(lineup: [Item], item: Item, other: Item) -> Bool {
  (lineup.find(item) else lineup.size) < (lineup.find(other) else lineup.size)
}

proof fn passing_carries_to_shown<Item: Exact>(
  start: [Item],
  lineup: [Item],
  shown: Int,
  score: fn(Item) -> F64,
) {
  require 0 <= shown <= lineup.size and lineup.size == start.size
  require every item in start { lineup.has(item) }
  require only_better_passed(start, lineup, score)
  claim movement.passes_only_worse(start[..shown], lineup[..shown], score)
}

proof fn higher_gains_more(higher: F64, lower: F64, base: F64, gain: F64) {
  claim if higher >= lower and lower - base > gain and gain >= 0.0 {
    higher - base > gain and lower > base
  }
}

proof fn a_step_changes_at_most_two_places<Item: Exact>(
  start: [Item],
  before: [Item],
  after: [Item],
  upper: Int,
  lower: Int,
  count: Int,
) {
  require before.size == after.size and 0 <= upper < lower
  require every at in 0..min(count, after.size) {
    at == upper or at == lower or after[at] == before[at]
  }

  claim differences(start, after, count)
    <= differences(start, before, count) + Int(upper < count) + Int(lower < count)
}
