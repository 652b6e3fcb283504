// What's promised about a list, in the terms that the claims use. None of this is compiled.

import ./pinning { Pin }

pub spec fn is_distinct<Item: Exact>(list: [Item]) -> Bool {
  every i in 0..list.size {
    every j in 0..i { list[i] != list[j] }
  }
}

// The list is as full as it can be, and holds only eligible items, each at most once, with pins in
// their places.
pub spec fn is_sound<Item: Key + Owned + Copy>(
  list: [Item],
  eligible: [Item],
  pins: [Pin<Item>],
  size: Int,
) -> Bool {
  list.size == min(size, Set.of(eligible).size)
    and (every item in list { eligible.has(item) })
    and is_distinct(list)
    and every pin in pins {
      if eligible.has(pin.item) { list.get(pin.position) == pin.item }
    }
}

// Each pin is inside the list, no place has two items, and no item has two places.
pub spec fn are_consistent<Item: Key + Owned + Copy>(pins: [Pin<Item>], size: Int) -> Bool {
  every pin in pins {
    0 <= pin.position < size
      and every other in pins { (other.position == pin.position) == (other.item == pin.item) }
  }
}

// The pins are consistent, and enough items are eligible to reach each one that applies.
pub spec fn can_honor<Item: Key + Owned + Copy>(
  pins: [Pin<Item>],
  eligible: [Item],
  size: Int,
) -> Bool {
  are_consistent(pins, size) and every pin in pins {
    if eligible.has(pin.item) { pin.position < Set.of(eligible).size }
  }
}

// Neither eligibility nor pins force an item to move: the list doesn't get shorter, and each pin
// that applies was already in its place. Items may still have come or gone.
pub spec fn is_unforced<Item: Key + Owned + Copy>(
  before: [Item],
  after: [Item],
  eligible: [Item],
  pins: [Pin<Item>],
) -> Bool {
  before.size <= after.size and every pin in pins {
    if eligible.has(pin.item) { before.get(pin.position) == pin.item }
  }
}

// No item that's still eligible has moved by more than `limit` places, not counting pinned ones.
// Being off the list counts as being just below its end.
pub spec fn each_stays_near<Item: Key + Owned + Copy>(
  before: [Item],
  after: [Item],
  eligible: [Item],
  pins: [Pin<Item>],
  limit: Int,
) -> Bool {
  every from, item in before {
    if eligible.has(item) {
      -limit
        <= unpinned_above(after.find(item) else after.size, eligible, pins)
          - unpinned_above(from, eligible, pins)
        <= limit
    }
  }
}

pub spec fn unpinned_above<Item: Key + Owned + Copy>(
  position: Int,
  eligible: [Item],
  pins: [Pin<Item>],
) -> Int {
  if position <= 0 { return 0 }
  is_pinned = any pin in pins { pin.position == position - 1 and eligible.has(pin.item) }
  unpinned_above(position - 1, eligible, pins) + Int(not is_pinned)
}

// How many of the first `count` items are still eligible, but no longer where they were.
pub spec fn displaced<Item: Exact>(
  before: [Item],
  after: [Item],
  eligible: [Item],
  count: Int,
) -> Int {
  if count <= 0 { return 0 }
  has_moved = count <= before.size
    and eligible.has(before[count - 1])
    and (count > after.size or after[count - 1] != before[count - 1])
  displaced(before, after, eligible, count - 1) + Int(has_moved)
}

// What the limit on steps means for each item, if nothing forces a move. It says nothing if the
// list gets shorter or a pin is new. The whole limit is `movement.follows`.
pub spec fn stays_near_unless_forced<Item: Key + Owned + Copy>(
  before: [Item],
  after: [Item],
  eligible: [Item],
  pins: [Pin<Item>],
  max_steps: Int,
) -> Bool {
  if is_unforced(before, after, eligible, pins) {
    each_stays_near(before, after, eligible, pins, max_steps)
      and displaced(before, after, eligible, before.size) <= 2 * max_steps
  } else {
    true
  }
}
