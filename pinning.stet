// Sets places aside for pinned items, and fills the rest.

import ./rules

// Keeps an item at a position, counted from 0, whenever it's eligible.
pub data Pin<Item: Key + Owned + Copy> { item: Item, position: Int }

pub type BadPin =
  | outside_list(position: Int, size: Size)
  | two_items(position: Int)
  | two_positions(first: Int, second: Int)
  | too_few_items(position: Int, eligible: Size)

pub BadPin is Shown {
  fn text(self) -> Text {
    match self {
      :outside_list(position, size) => "a list of {size} has no position {position} to pin"
      :two_items(position) => "two items are pinned at position {position}"
      :two_positions(first, second) => "one item is pinned at both {first} and {second}"
      :too_few_items(position, eligible) =>
        "a list can't reach the pin at position {position} with only {eligible} eligible"
    }
  }
}

// Refuses pins that are wrong whatever is eligible, so that the mistake shows on the first call.
internal fn check<Item: Key + Owned + Copy>(pins: [Pin<Item>], size: Size) fails BadPin {
  claim fails == not rules.are_consistent(pins, size)

  for at, pin in pins {
    if not (0 <= pin.position < size) { fail :outside_list(pin.position, size) }
    for earlier in pins[..at] {
      if earlier.position == pin.position and earlier.item != pin.item {
        fail :two_items(pin.position)
      }

      if earlier.item == pin.item and earlier.position != pin.position {
        fail :two_positions(earlier.position, pin.position)
      }
    }
  }
}

// Returns a place for each item that the list will have. Each holds its pinned item, or none if
// it's open.
internal fn reserve<Item: Key + Owned + Copy>(
  pins: [Pin<Item>],
  eligible: Set<Item>,
  size: Size,
) -> List<Item?> fails BadPin {
  claim fails
    == not (rules.are_consistent(pins, size)
      and every pin in pins { pin.position < eligible.size or not eligible.has(pin.item) })
  claim if succeeds {
    result.size == min(size, eligible.size) and has_no_repeats(result)
  }

  claim if succeeds {
    every pin in pins {
      if eligible.has(pin.item) { result[pin.position] == pin.item }
    }
  }

  claim if succeeds {
    every position, place in result {
      if place is some(item) {
        eligible.has(item) and any pin in pins { pin.position == position and pin.item == item }
      }
    }
  }

  check(pins, size)

  var places = List<Item?>.filled(min(size, eligible.size), none)
  for pin in pins {
    if not eligible.has(pin.item) { continue }
    if pin.position >= eligible.size { fail :too_few_items(pin.position, eligible.size) }
    places[pin.position] = pin.item
  }

  places
}

// Puts the items in the open places, from the top. There must be enough of them.
internal fn fill<Item: Key + Owned + Copy>(places: [Item?], items: [Item]) -> List<Item> {
  proved require open_above(places, places.size) <= items.size
  claim result.size == places.size
  claim every position, place in places {
    if place is some(item) {
      result[position] == item
    } else {
      open_above(places, position) < open_above(places, places.size)
        and result[position] == items[open_above(places, position)]
    }
  }

  claim every item in result {
    places.has(item) or items[..open_above(places, places.size)].has(item)
  }

  claim every at in 0..open_above(places, places.size) { result.has(items[at]) }
  claim if has_no_repeats(places)
      and rules.is_distinct(items)
      and every item in items { not places.has(item) } {
    rules.is_distinct(result)
  }

  var list = List<Item>(), used = 0
  for position, place in places {
    invariant used == open_above(places, position)

    if place is some(pinned) {
      list.push(pinned)
    } else {
      list.push(items[used])
      used += 1
    }
  }

  list
}

// How many of the places above a position are open.
pub spec fn open_above<Item: Exact>(places: [Item?], position: Int) -> Int {
  claim result >= 0

  if position <= 0 { return 0 }
  open_above(places, position - 1) + Int(position <= places.size and places[position - 1] is none)
}

pub proof fn open_places_add_up<Item: Exact>(places: [Item?], upper: Int, lower: Int) {
  about open_above(places, upper), open_above(places, lower)
  claim if upper <= lower { open_above(places, upper) <= open_above(places, lower) }
  claim if 0 <= upper < lower and upper < places.size and places[upper] is none {
    open_above(places, upper) < open_above(places, lower)
  }
}

// If there are items for all the places, those that aren't placed yet can fill the open ones.
pub proof fn enough_are_left<Item: Key + Owned + Copy>(
  items: Set<Item>,
  places: [Item?],
  left: Set<Item>,
) {
  require places.size <= items.size
  require every item in items { places.has(item) or left.has(item) }
  claim open_above(places, places.size) <= left.size

  spec taken = places.filter(place => place is not none)
  open_or_taken(places)
  pigeonhole(items.keys(), item => some(item), taken + left.keys().map(item => some(item)))
}

proof fn open_or_taken<Item: Exact>(places: [Item?]) {
  claim open_above(places, places.size) + places.count(place => place is not none) == places.size
}

pub spec fn has_no_repeats<Item: Exact>(places: [Item?]) -> Bool {
  every i in 0..places.size {
    every j in 0..i { places[i] is none or places[i] != places[j] }
  }
}
