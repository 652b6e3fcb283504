// What's promised about a list, in the terms that the claims use. None of this is compiled.

import ./pinning { Pin }

pub spec fn is_distinct<Item: Exact>(list: [Item]) -> Bool {
  every i in 0..list.size {
    every j in 0..i { list[i] != list[j] }
  }
}

// The list is as full as it can be, and holds only eligible items, each at most once, with pins in
// their places.
pub spec fn is_sound<Item: Key + Owned + Copy>(
  list: [Item],
  eligible: [Item],
  pins: [Pin<Item>],
  size: Int,
) -> Bool {
  list.size == min(size, Set.of(eligible).size)
    and (every item in list { eligible.has(item) })
    and is_distinct(list)
    and every pin in pins {
      if eligible.has(pin.item) { list.get(pin.position) == pin.item }
    }
}

// Each pin is inside the list, no place has two items, and no item has two places.
pub spec fn are_consistent<Item: Key + Owned + Copy>(pins: [Pin<Item>], size: Int) -> Bool {
  every pin in pins {
    0 <= pin.position < size
      and every other in pins { (other.position == pin.position) == (other.item == pin.item) }
  }
}

// The pins are consistent, and enough items are eligible to reach each one that applies.
pub spec fn can_honor<Item: Key + Owned + Copy>(
  pins: [Pin<Item>],
  eligible: [Item],
  size: Int,
) -> Bool {
  are_consistent(pins, size) and every pin in pins {
    if eligible.has(pin.item) { pin.position < Set.of(eligible).size }
  }
}
