// Sets places aside for pinned items, and fills the rest.

// Keeps an item at a position, counted from 0, whenever it's eligible.
pub data Pin<Item: Key + Owned + Copy> { item: Item, position: Int }

pub type BadPin =
  | outside_list(position: Int, size: Size)
  | two_items(position: Int)
  | two_positions(first: Int, second: Int)
  | too_few_items(position: Int, eligible: Size)

pub BadPin is Shown {
  fn text(self) -> Text {
    match self {
      :outside_list(position, size) => "a list of {size} has no position {position} to pin"
      :two_items(position) => "two items are pinned at position {position}"
      :two_positions(first, second) => "one item is pinned at both {first} and {second}"
      :too_few_items(position, eligible) =>
        "a list can't reach the pin at position {position} with only {eligible} eligible"
    }
  }
}

// Refuses pins that are wrong whatever is eligible, so that the mistake shows on the first call.
pub fn check<Item: Key + Owned + Copy>(pins: [Pin<Item>], size: Size) fails BadPin {
  for at, pin in pins {
    if not (0 <= pin.position < size) { fail :outside_list(pin.position, size) }
    for earlier in pins[..at] {
      if earlier.position == pin.position and earlier.item != pin.item {
        fail :two_items(pin.position)
      }

      if earlier.item == pin.item and earlier.position != pin.position {
        fail :two_positions(earlier.position, pin.position)
      }
    }
  }
}

// Returns a place for each item that the list will have. Each holds its pinned item, or none if
// it's open.
pub fn reserve<Item: Key + Owned + Copy>(
  pins: [Pin<Item>],
  eligible: Set<Item>,
  size: Size,
) -> List<Item?> fails BadPin {
  check(pins, size)

  var places = List<Item?>.filled(min(size, eligible.size), none)
  for pin in pins {
    if not eligible.has(pin.item) { continue }
    if pin.position >= eligible.size { fail :too_few_items(pin.position, eligible.size) }
    places[pin.position] = pin.item
  }

  places
}

// Puts the items in the open places, from the top. There must be enough of them.
pub fn fill<Item: Key + Owned + Copy>(places: [Item?], items: [Item]) -> List<Item> {
  var list = List<Item>(), used = 0
  for place in places {
    if place is some(pinned) {
      list.push(pinned)
    } else {
      list.push(items[used])
      used += 1
    }
  }

  list
}
