// How one list may follow another, in the terms that the claims use. None of this is compiled.
//
// A row is a list without its pinned places. First eligibility and pins force a row, and then it
// takes steps.

import ./pinning { Pin }
import ./rules { is_distinct, unpinned_above }

// The row that was forced, and then the row after each step.
pub spec data Path<Item: Exact> { rows: List<List<Item>> }

// The list is the one that eligibility and pins force, after `max_steps` steps toward the best
// order, or after fewer if those reach it.
pub spec fn follows<Item: Key + Owned + Copy>(
  before: [Item],
  after: [Item],
  eligible: [Item],
  pins: [Pin<Item>],
  max_steps: Int,
  score: fn(Item) -> F64,
) -> Bool {
  any path: Path<Item> {
    leads_to(path, before, after, eligible, pins, max_steps, score)
  }
}

pub spec fn leads_to<Item: Key + Owned + Copy>(
  path: Path<Item>,
  before: [Item],
  after: [Item],
  eligible: [Item],
  pins: [Pin<Item>],
  max_steps: Int,
  score: fn(Item) -> F64,
) -> Bool {
  first = path.rows.first() else return false
  steps = path.rows.size - 1
  last = path.rows[steps]
  is_forced(first, before, eligible, pins)
    and drops_the_worst(first, before, eligible, pins, score)
    and has_best_newcomers(first, before, eligible, pins, score)
    and is_stepwise(path, score)
    and passes_only_worse(first, last, score)
    and (steps == max_steps or (steps < max_steps and is_best(last, eligible, pins, score)))
    and is_row_of(last, after, eligible, pins)
}

pub spec fn is_unpinned<Item: Key + Owned + Copy>(
  item: Item,
  eligible: [Item],
  pins: [Pin<Item>],
) -> Bool {
  eligible.has(item) and every pin in pins { pin.item != item }
}

pub spec fn is_row_of<Item: Key + Owned + Copy>(
  row: [Item],
  list: [Item],
  eligible: [Item],
  pins: [Pin<Item>],
) -> Bool {
  row.size == unpinned_above(list.size, eligible, pins) and every position, item in list {
    if is_unpinned(item, eligible, pins) {
      row.get(unpinned_above(position, eligible, pins)) == item
    }
  }
}

// The previous items that are still eligible and unpinned keep their order, and none of them moves
// or leaves unless it has to. `drops_the_worst` says which ones leave.
pub spec fn is_forced<Item: Key + Owned + Copy>(
  row: [Item],
  before: [Item],
  eligible: [Item],
  pins: [Pin<Item>],
) -> Bool {
  opaque
  is_distinct(row)
    and (every item in row { is_unpinned(item, eligible, pins) })
    and every from, item in before {
      if is_unpinned(item, eligible, pins) {
        if row.find(item) is some(at) {
          moved_only_if_forced(row, before, unpinned_above(from, eligible, pins), at)
            and every above in before[..from] {
              if row.has(above) { row[..at].has(above) }
            }
        } else {
          every other in row { before.has(other) }
        }
      }
    }
}

// An item is below its old place only if another previous item is just above it, pushing it down.
// It's above its old place only if such items fill the rest of the row.
pub spec fn moved_only_if_forced<Item: Exact>(
  row: [Item],
  before: [Item],
  old_place: Int,
  at: Int,
) -> Bool {
  (at <= old_place or (0 < at <= row.size and before.has(row[at - 1])))
    and (at >= old_place or every below in max(at, 0)..row.size { before.has(row[below]) })
}

// Of a previous item that had to leave and one that stayed:
// - If a pin took the place of the one that stayed, it scores higher, or ties and was above.
// - If the one that left was above, a pin took its place, and it scores lower than the one that
//   stayed or than an item below that.
pub spec fn drops_the_worst<Item: Key + Owned + Copy>(
  row: [Item],
  before: [Item],
  eligible: [Item],
  pins: [Pin<Item>],
  score: fn(Item) -> F64,
) -> Bool {
  opaque
  every from, gone in before {
    every at, item in before {
      if is_unpinned(gone, eligible, pins) and not row.has(gone) and row.has(item) {
        (not is_pinned_place(at, eligible, pins)
            or score(item) > score(gone)
            or (score(item) == score(gone) and at < from))
          and (at < from
            or (is_pinned_place(from, eligible, pins) and any lower in at..before.size {
              is_unpinned(before[lower], eligible, pins) and score(before[lower]) > score(gone)
            }))
      }
    }
  }
}

pub spec fn is_pinned_place<Item: Key + Owned + Copy>(
  position: Int,
  eligible: [Item],
  pins: [Pin<Item>],
) -> Bool {
  any pin in pins { pin.position == position and eligible.has(pin.item) }
}

// The places that no previous item has are filled with the best of the others, best first.
pub spec fn has_best_newcomers<Item: Key + Owned + Copy>(
  row: [Item],
  before: [Item],
  eligible: [Item],
  pins: [Pin<Item>],
  score: fn(Item) -> F64,
) -> Bool {
  opaque
  every at, item in row {
    if not before.has(item) {
      every other in eligible {
        if is_unpinned(other, eligible, pins) and score(other) > score(item) {
          before.has(other) or row[..at].has(other)
        }
      }
    }
  }
}

// Each unpinned item scores at least as high as any that's below it, or off the list. This can be
// asked of a row or of a whole list.
pub spec fn is_best<Item: Key + Owned + Copy>(
  list: [Item],
  eligible: [Item],
  pins: [Pin<Item>],
  score: fn(Item) -> F64,
) -> Bool {
  opaque
  every at, item in list {
    every other in eligible {
      if is_unpinned(item, eligible, pins) and is_unpinned(other, eligible, pins) {
        score(item) >= score(other) or list[..at].has(other)
      }
    }
  }
}

// However many steps it takes, an item only ends up ahead of one that it was behind if it scores
// higher. Being off the row counts as being behind all that are on it. So ties keep their order.
pub spec fn passes_only_worse<Item: Exact>(
  first: [Item],
  last: [Item],
  score: fn(Item) -> F64,
) -> Bool {
  opaque
  every from, overtaken in first {
    every to, item in last {
      if not first[..=from].has(item) and not last[..to].has(overtaken) {
        score(item) > score(overtaken)
      }
    }
  }
}

pub spec fn is_stepwise<Item: Exact>(path: Path<Item>, score: fn(Item) -> F64) -> Bool {
  opaque
  every i in 1..path.rows.size { is_step(path.rows[i - 1], path.rows[i], score) }
}

pub spec fn is_step<Item: Exact>(row: [Item], next: [Item], score: fn(Item) -> F64) -> Bool {
  next.size == row.size and any at in 0..row.size { is_step_at(row, next, at, score) }
}

// An item that scores higher takes this place. It's the neighbor below, which trades places, or at
// the end of the row it's a new one. Nothing else changes.
pub spec fn is_step_at<Item: Exact>(
  row: [Item],
  next: [Item],
  at: Int,
  score: fn(Item) -> F64,
) -> Bool {
  if not (0 <= at < row.size and next.size == row.size) { return false }
  if not (score(next[at]) > score(row[at])) { return false }
  if at + 1 < row.size {
    next == row.with_item_at(at, row[at + 1]).with_item_at(at + 1, row[at])
  } else {
    next[..at] == row[..at] and not row.has(next[at])
  }
}
