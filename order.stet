// Decides the order of a list, from a score for each item.

part order_proofs

import ./movement { Path }
import ./rules

// Returns the `count` items that score highest, best first. Items that tie keep their order.
internal fn best<Item: Key + Owned + Copy>(
  items: [Item],
  count: Size,
  score: fn(Item) -> F64,
) -> List<Item> {
  proved require every item in items { not score(item).is_nan() }
  claim result.size == min(count, items.size)
  claim every item in result { items.has(item) }
  claim if rules.is_distinct(items) { rules.is_distinct(result) }
  claim are_the_best(result, items, score)

  var ranked = copy items
  ranked.sort_by(item => -score(item))

  // Without this, some importers can't prove `are_the_best` for their type of item.
  proof the_first_are_the_best(ranked, items, min(count, items.size), score)
  ranked.truncate(count)
  ranked
}

// Takes up to `max_steps` steps toward the best order, each time the one that gains most. The first
// `shown` items of the row are on show, and the rest are waiting. In a step, two neighbors on show
// trade places, or the last of them gives way to the best that's waiting. A tie moves nothing.
// If the best that's waiting is overdue, it comes in first, so that swaps can't keep it out
// forever. Proofs get back the part on show after each step.
internal fn improve<Item: Key + Owned + Copy>(
  edit row: List<Item>,
  shown: Size,
  max_steps: Size,
  score: fn(Item) -> F64,
  is_overdue: fn(Item) -> Bool = is_never_overdue,
) -> ProofOnly<Path<Item>> {
  require shown <= row.size
  proved require every item in row { not score(item).is_nan() }
  claim row.size == old row.size and is_permutation(row, old row)
  claim if rules.is_distinct(old row) { rules.is_distinct(row) }
  claim every item in row { (old row).has(item) }
  claim if rules.is_distinct(old row) { is_within(old row, row, shown, max_steps) }
  claim differences(old row, row, shown) <= 2 * max_steps
  claim 1 <= result.rows.size <= max_steps + 1
  claim result.rows[0] == (old row)[..shown] and result.rows[result.rows.size - 1] == row[..shown]
  claim if rules.is_distinct(old row) { movement.is_stepwise(result, score) }
  claim result.rows.size == max_steps + 1 or is_settled(row, shown, score)

  claim if rules.is_distinct(old row) {
    movement.passes_only_worse((old row)[..shown], row[..shown], score)
  }

  claim if is_settled(old row, shown, score) { row == old row }

  spec var path = Path<Item> { rows: [row[..shown]] }
  for steps in 0..max_steps {
    // The path leads from the row that was given to the row as it is now, a step at a time.
    invariant path.rows.size == steps + 1
      and path.rows[0] == (old row)[..shown]
      and path.rows[steps] == row[..shown]
      and (movement.is_stepwise(path, score) or not rules.is_distinct(old row))

    invariant if rules.is_distinct(old row) { is_within(old row, row, shown, steps) }
    invariant if rules.is_distinct(old row) { only_better_passed(old row, row, score) }
    invariant if is_settled(old row, shown, score) { row == old row }

    scores = row.map(item => score(item))
    (upper, lower) = next_step(scores, shown, at => is_overdue(row[at])) else {
      proof neighbors_settle_all(row, shown, score)
      break
    }

    spec before = row

    // An item that leaves waits at the front, so that it comes back before any that it ties with.
    row[upper..=lower].rotate_right(1)

    proof a_swap_changes_two(old row, before, row, upper, lower, shown)
    prove if rules.is_distinct(old row) {
      movement.is_step_at(before[..shown], row[..shown], upper, score)
    }

    spec path = Path<Item> { rows: path.rows + [row[..shown]] }
  }

  proof if rules.is_distinct(old row) { passing_carries_to_shown(old row, row, shown, score) }
  proof_only(path)
}

internal fn is_never_overdue<Item>(_: Item) -> Bool { false }

// Returns the positions that an item should rise to and from, or none if no step would raise a
// better item.
inline fn next_step(scores: [F64], shown: Size, is_overdue: fn(Int) -> Bool) -> (Int, Int)? {
  entry = best_step(scores, shown, first: max(shown, 1))
  if entry is some((_, lower)) and is_overdue(lower) { return entry }
  best_step(scores, shown, first: 1)
}

// Of the steps that raise a better item from position `first` or below, returns the one that gains
// most.
fn best_step(scores: [F64], shown: Size, first: Size) -> (Int, Int)? {
  require shown <= scores.size and 1 <= first <= max(shown, 1)
  claim if result is some((upper, lower)) {
    0 <= upper < lower < scores.size
      and upper == min(lower, shown) - 1
      and scores[lower] > scores[upper]
  }

  claim if result is some((upper, lower)) {
    every passed in upper..lower { not (scores[passed] >= scores[lower]) }
  }

  claim if result is none and shown > 0 {
    every lower in first..scores.size { not (scores[lower] > scores[min(lower, shown) - 1]) }
  }

  var step: (Int, Int)? = none, most_gain = 0.0
  for lower in first..scores.size {
    invariant if step is some((to, from)) {
      most_gain > 0.0 and 0 <= to < from < lower and scores[from] > scores[to]
    } else {
      most_gain == 0.0
        and (shown == 0
          or every at in first..lower { not (scores[at] > scores[min(at, shown) - 1]) })
    }

    invariant shown == 0
      or every at in shown..lower { not (scores[at] - scores[shown - 1] > most_gain) }

    upper = min(lower, shown) - 1
    if upper >= 0 and scores[lower] - scores[upper] > most_gain {
      prove every passed in upper..lower { not (scores[passed] >= scores[lower]) } by {
        higher_gains_more(scores[passed], scores[lower], scores[upper], most_gain)
      }

      step = (upper, lower)
      most_gain = scores[lower] - scores[upper]
    }
  }

  step
}

// Any item that scores higher than one of those that are ranked is ranked above it.
pub spec fn are_the_best<Item: Exact>(
  ranked: [Item],
  items: [Item],
  score: fn(Item) -> F64,
) -> Bool {
  every at, item in ranked {
    every other in items { score(item) >= score(other) or ranked[..at].has(other) }
  }
}

// No item scores higher than one that's on show above it.
pub spec fn is_settled<Item: Exact>(row: [Item], shown: Int, score: fn(Item) -> F64) -> Bool {
  opaque
  every lower in 0..row.size {
    every upper in 0..min(lower, shown) { score(row[upper]) >= score(row[lower]) }
  }
}

// No item has moved by more than `limit` places. All that are waiting count as just below the list.
pub spec fn is_within<Item: Exact>(before: [Item], after: [Item], shown: Int, limit: Int) -> Bool {
  every from in 0..before.size {
    every to in 0..after.size {
      if before[from] == after[to] { -limit <= min(to, shown) - min(from, shown) <= limit }
    }
  }
}

// How many of the first `count` positions hold different items.
pub spec fn differences<Item: Exact>(a: [Item], b: [Item], count: Int) -> Int {
  claim result >= 0

  if count <= 0 { return 0 }
  differences(a, b, count - 1)
    + Int(count <= a.size and count <= b.size and a[count - 1] != b[count - 1])
}

pub proof fn differences_add_up<Item: Exact>(a: [Item], b: [Item], fewer: Int, more: Int) {
  require fewer <= more
  claim differences(a, b, fewer) <= differences(a, b, more)
}
