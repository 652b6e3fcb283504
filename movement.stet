// How one list may follow another, in the terms that the claims use. None of this is compiled.
//
// A row is a list without its pinned places. First eligibility and pins force a row, and then it
// takes steps.

import ./pinning { Pin }
import ./rules { is_distinct, unpinned_above }

// The row that was forced, and then the row after each step.
pub spec data Path<Item: Exact> { rows: List<List<Item>> }

// The list is at most `max_steps` steps from the one that eligibility and pins force.
pub spec fn follows<Item: Key + Owned + Copy>(
  before: [Item],
  after: [Item],
  eligible: [Item],
  pins: [Pin<Item>],
  max_steps: Int,
) -> Bool {
  any path: Path<Item> { leads_to(path, before, after, eligible, pins, max_steps) }
}

pub spec fn leads_to<Item: Key + Owned + Copy>(
  path: Path<Item>,
  before: [Item],
  after: [Item],
  eligible: [Item],
  pins: [Pin<Item>],
  max_steps: Int,
) -> Bool {
  1 <= path.rows.size <= max_steps + 1
    and is_forced(path.rows[0], before, eligible, pins)
    and is_stepwise(path)
    and is_row_of(path.rows[path.rows.size - 1], after, eligible, pins)
}

pub spec fn is_unpinned<Item: Key + Owned + Copy>(
  item: Item,
  eligible: [Item],
  pins: [Pin<Item>],
) -> Bool {
  eligible.has(item) and every pin in pins { pin.item != item }
}

pub spec fn is_row_of<Item: Key + Owned + Copy>(
  row: [Item],
  list: [Item],
  eligible: [Item],
  pins: [Pin<Item>],
) -> Bool {
  row.size == unpinned_above(list.size, eligible, pins) and every position, item in list {
    if is_unpinned(item, eligible, pins) {
      row.get(unpinned_above(position, eligible, pins)) == item
    }
  }
}

// The previous items that are still eligible and unpinned keep their order, and none of them moves
// or leaves unless it has to.
pub spec fn is_forced<Item: Key + Owned + Copy>(
  row: [Item],
  before: [Item],
  eligible: [Item],
  pins: [Pin<Item>],
) -> Bool {
  is_distinct(row)
    and (every item in row { is_unpinned(item, eligible, pins) })
    and every from, item in before {
      if is_unpinned(item, eligible, pins) {
        if row.find(item) is some(at) {
          moved_only_if_forced(row, before, unpinned_above(from, eligible, pins), at)
            and every above in before[..from] {
              if is_unpinned(above, eligible, pins) { row[..at].has(above) }
            }
        } else {
          every other in row { before[..from].has(other) }
        }
      }
    }
}

// An item is below its old place only if another previous item is just above it, pushing it down.
// It's above its old place only if such items fill the rest of the row.
pub spec fn moved_only_if_forced<Item: Exact>(
  row: [Item],
  before: [Item],
  old_place: Int,
  at: Int,
) -> Bool {
  (at <= old_place or (0 < at <= row.size and before.has(row[at - 1])))
    and (at >= old_place or every below in max(at, 0)..row.size { before.has(row[below]) })
}

pub spec fn is_stepwise<Item: Exact>(path: Path<Item>) -> Bool {
  every i in 1..path.rows.size { is_step(path.rows[i - 1], path.rows[i]) }
}

// Two neighbors trade places, or the last item gives way to a new one. Nothing else changes.
pub spec fn is_step<Item: Exact>(row: [Item], next: [Item]) -> Bool {
  next.size == row.size and any at in 0..row.size { is_step_at(row, next, at) }
}

pub spec fn is_step_at<Item: Exact>(row: [Item], next: [Item], at: Int) -> Bool {
  0 <= at < row.size
    and if at + 1 < row.size {
      next == row.with_item_at(at, row[at + 1]).with_item_at(at + 1, row[at])
    } else {
      next.size == row.size and next[..at] == row[..at] and not row.has(next[at])
    }
}
