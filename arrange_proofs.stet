// Why a list stays familiar. None of this is compiled.

part of arrange

// Each item that's to stay was at a position that's still open.
spec fn has_room<Item: Key + Owned + Copy>(
  previous: [Item],
  unpinned: Set<Item>,
  places: [Item?],
) -> Bool {
  every at, item in previous {
    if unpinned.has(item) { at < places.size and places[at] is none }
  }
}

// If no pin is new, each item that's still eligible either is pinned where it was, or has room
// there.
proof fn old_pins_leave_room<Item: Key + Owned + Copy>(
  previous: [Item],
  eligible: [Item],
  pins: [Pin<Item>],
  places: [Item?],
  unpinned: Set<Item>,
) {
  require rules.is_distinct(previous) and previous.size <= places.size
  require every pin in pins {
    if eligible.has(pin.item) { previous.get(pin.position) == pin.item }
  }

  require every at, place in places {
    if place is some(item) {
      eligible.has(item) and any pin in pins { pin.position == at and pin.item == item }
    }
  }

  require every item: Item {
    unpinned.has(item) == (eligible.has(item) and not places.has(item))
  }

  claim has_room(previous, unpinned, places)
  claim every at, item in previous {
    places[at] == item or (places[at] is none and unpinned.has(item) == eligible.has(item))
  }
}

// The limit that `improve` keeps among the open places holds for the list with its pins put back.
proof fn limit_carries_to_list<Item: Key + Owned + Copy>(
  previous: [Item],
  list: [Item],
  eligible: [Item],
  pins: [Pin<Item>],
  places: [Item?],
  start: [Item],
  row: [Item],
  max_steps: Int,
) {
  spec open = open_above(places, places.size)

  require previous.size <= list.size and list.size == places.size and rules.is_distinct(list)
  require open <= row.size and row.size == start.size and max_steps >= 0
  require every at, place in places {
    (place is not none) == any pin in pins { pin.position == at and eligible.has(pin.item) }
  }

  require every at, place in places {
    if place is some(item) { list[at] == item } else { list[at] == row[open_above(places, at)] }
  }

  require every at, item in previous {
    if eligible.has(item) {
      if places[at] is some(pinned) {
        pinned == item
      } else {
        start[open_above(places, at)] == item
      }
    }
  }

  require every item in start { row.has(item) and not places.has(item) }
  require every at in 0..open { list.has(row[at]) }
  require order.is_within(start, row, open, max_steps)
  require order.differences(start, row, open) <= 2 * max_steps

  claim rules.each_stays_near(previous, list, eligible, pins, max_steps)
  claim rules.displaced(previous, list, eligible, previous.size) <= 2 * max_steps

  prove every at in 0..=places.size {
    rules.unpinned_above(at, eligible, pins) == open_above(places, at)
  }

  prove every at in 0..=places.size {
    rules.displaced(previous, list, eligible, at)
      <= order.differences(start, row, open_above(places, at))
  }

  order.differences_add_up(start, row, open_above(places, previous.size), open)
}
