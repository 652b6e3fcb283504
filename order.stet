// Decides the order of a list, from a score for each item.
//
// A lineup is a row, as in movement.stet, followed by the items off the list that could come in.

part order_proofs

import ./movement { Path }
import ./rules

// Returns the `count` items that score highest, best first. Items that tie keep their order.
internal fn best<Item: Key + Owned + Copy>(
  items: [Item],
  count: Size,
  score: fn(Item) -> F64,
) -> List<Item> {
  proved require every item in items { not score(item).is_nan() }
  claim result.size == min(count, items.size)
  claim every item in result { items.has(item) }
  claim if rules.is_distinct(items) { rules.is_distinct(result) }
  claim are_the_best(result, items, score)

  var ranked = copy items
  ranked.sort_by(item => -score(item))

  // Without this, some importers can't prove `are_the_best` for their type of item.
  proof the_first_are_the_best(ranked, items, min(count, items.size), score)
  ranked.truncate(count)
  ranked
}

// Takes up to `max_steps` steps toward the best order, each as `next_step` chooses. The first
// `shown` items of the lineup are the row on show. Proofs get back that row after each step.
internal fn improve<Item: Key + Owned + Copy>(
  edit lineup: List<Item>,
  shown: Size,
  max_steps: Size,
  score: fn(Item) -> F64,
  is_overdue: fn(Item) -> Bool,
) -> ProofOnly<Path<Item>> {
  require shown <= lineup.size
  proved require every item in lineup { not score(item).is_nan() }
  claim lineup.size == old lineup.size and is_permutation(lineup, old lineup)
  claim if rules.is_distinct(old lineup) { rules.is_distinct(lineup) }
  claim every item in lineup { (old lineup).has(item) }
  claim if rules.is_distinct(old lineup) {
    each_moved_at_most(old lineup, lineup, shown, max_steps)
  }

  claim differences(old lineup, lineup, shown) <= 2 * max_steps
  claim 1 <= result.rows.size <= max_steps + 1
  claim result.rows[0] == (old lineup)[..shown]
    and result.rows[result.rows.size - 1] == lineup[..shown]
  claim if rules.is_distinct(old lineup) { movement.is_stepwise(result, score) }
  claim result.rows.size == max_steps + 1 or is_settled(lineup, shown, score)

  claim if rules.is_distinct(old lineup) {
    movement.passes_only_worse((old lineup)[..shown], lineup[..shown], score)
  }

  claim if is_settled(old lineup, shown, score) { lineup == old lineup }

  spec var path = Path<Item> { rows: [lineup[..shown]] }
  for steps in 0..max_steps {
    // The path leads from the row that was given to the row as it is now, a step at a time.
    invariant path.rows.size == steps + 1
      and path.rows[0] == (old lineup)[..shown]
      and path.rows[steps] == lineup[..shown]
      and (movement.is_stepwise(path, score) or not rules.is_distinct(old lineup))

    invariant if rules.is_distinct(old lineup) {
      each_moved_at_most(old lineup, lineup, shown, steps)
    }

    invariant if rules.is_distinct(old lineup) { only_better_passed(old lineup, lineup, score) }
    invariant if is_settled(old lineup, shown, score) { lineup == old lineup }

    scores = lineup.map(item => score(item))
    Step { upper, lower, .. } = next_step(scores, shown, at => is_overdue(lineup[at])) else {
      proof neighbors_settle_all(lineup, shown, score)
      break
    }

    spec before = lineup

    // An item that leaves goes just below the list, so that it comes back before any that it ties
    // with.
    lineup[upper..=lower].rotate_right(1)

    proof a_step_changes_at_most_two_places(old lineup, before, lineup, upper, lower, shown)
    prove if rules.is_distinct(old lineup) {
      movement.is_step_at(before[..shown], lineup[..shown], upper, score)
    }

    spec path = Path<Item> { rows: path.rows + [lineup[..shown]] }
  }

  proof if rules.is_distinct(old lineup) {
    passing_carries_to_shown(old lineup, lineup, shown, score)
  }

  proof_only(path)
}

// Raises the item at `lower` to `upper`, past one whose score is less by `gain`. In a swap, they're
// neighbors on show. In an entry, an item from off the list takes the last place on show.
data Step { upper: Int, lower: Int, gain: F64 }

// Returns the step that gains most, and of equal ones the highest, or none if no step would raise a
// better item. But an overdue item's entry goes first, so that swaps can't keep it out forever.
inline fn next_step(scores: [F64], shown: Size, is_overdue: fn(Int) -> Bool) -> Step? {
  entry = best_entry(scores, shown) else return best_swap(scores, shown)
  if is_overdue(entry.lower) { return entry }
  if best_swap(scores, shown) is some(swap) and swap.gain >= entry.gain { swap } else { entry }
}

// Of the swaps that raise a better item, returns the first that gains most.
fn best_swap(scores: [F64], shown: Size) -> Step? {
  require shown <= scores.size

  // The bounds are claimed by themselves, since only a short claim removes a caller's guards.
  claim if result is some(step) { 0 <= step.upper < step.lower < shown }
  claim if result is some(step) {
    step.is_upward(scores, shown)
  } else {
    every lower in 1..shown { not (scores[lower] > scores[lower - 1]) }
  }

  if shown < 2 { return none }

  var step: Step? = none, most_gain = 0.0
  for lower in 1..shown {
    invariant if step is some(found) {
      most_gain > 0.0 and found.is_upward(scores, shown) and found.lower < shown
    } else {
      most_gain == 0.0 and every at in 1..lower { not (scores[at] > scores[at - 1]) }
    }

    gain = scores[lower] - scores[lower - 1]
    if gain > most_gain {
      step = Step { upper: lower - 1, lower, gain }
      most_gain = gain
    }
  }

  step
}

// Of the entries that bring in a better item, returns the first that gains most.
fn best_entry(scores: [F64], shown: Size) -> Step? {
  require shown <= scores.size
  claim if result is some(step) { 0 <= step.upper < step.lower < scores.size }
  claim if result is some(step) {
    step.is_upward(scores, shown)
  } else {
    shown == 0 or every lower in shown..scores.size { not (scores[lower] > scores[shown - 1]) }
  }

  if shown == 0 or shown == scores.size { return none }

  upper = shown - 1
  var step: Step? = none, most_gain = 0.0
  for lower in shown..scores.size {
    invariant if step is some(found) {
      most_gain > 0.0 and found.is_upward(scores, shown)
    } else {
      most_gain == 0.0
    }

    invariant every at in shown..lower { not (scores[at] - scores[upper] > most_gain) }

    gain = scores[lower] - scores[upper]
    if gain > most_gain {
      prove every at in upper..lower { not (scores[at] >= scores[lower]) } by {
        higher_gains_more(scores[at], scores[lower], scores[upper], most_gain)
      }

      step = Step { upper, lower, gain }
      most_gain = gain
    }
  }

  step
}

// The step is a swap or an entry, and its item scores higher than each that it gets ahead of.
spec fn Step.is_upward(self, scores: [F64], shown: Int) -> Bool {
  0 <= @upper < @lower < scores.size
    and @upper == min(@lower, shown) - 1
    and scores[@lower] > scores[@upper]
    and every at in @upper..@lower { not (scores[at] >= scores[@lower]) }
}

// Any item that scores higher than one of those that are ranked is ranked above it.
pub spec fn are_the_best<Item: Exact>(
  ranked: [Item],
  items: [Item],
  score: fn(Item) -> F64,
) -> Bool {
  every at, item in ranked {
    every other in items { score(item) >= score(other) or ranked[..at].has(other) }
  }
}

// No item scores higher than one that's on show above it.
pub spec fn is_settled<Item: Exact>(lineup: [Item], shown: Int, score: fn(Item) -> F64) -> Bool {
  opaque
  every lower in 0..lineup.size {
    every upper in 0..min(lower, shown) { score(lineup[upper]) >= score(lineup[lower]) }
  }
}

// No item has moved by more than `limit` places. Being off the list counts as just below it.
pub spec fn each_moved_at_most<Item: Exact>(
  before: [Item],
  after: [Item],
  shown: Int,
  limit: Int,
) -> Bool {
  every from in 0..before.size {
    every to in 0..after.size {
      if before[from] == after[to] { -limit <= min(to, shown) - min(from, shown) <= limit }
    }
  }
}

// How many of the first `count` positions hold different items.
pub spec fn differences<Item: Exact>(a: [Item], b: [Item], count: Int) -> Int {
  claim result >= 0

  if count <= 0 { return 0 }
  differences(a, b, count - 1)
    + Int(count <= a.size and count <= b.size and a[count - 1] != b[count - 1])
}

pub proof fn differences_add_up<Item: Exact>(a: [Item], b: [Item], fewer: Int, more: Int) {
  require fewer <= more
  claim differences(a, b, fewer) <= differences(a, b, more)
}
