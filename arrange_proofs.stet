// Why a list stays familiar. None of this is compiled.

part of arrange

// Each item that's to stay was at a position that's still open.
spec fn has_room<Item: Key + Owned + Copy>(
  previous: [Item],
  unpinned: Set<Item>,
  places: [Item?],
) -> Bool {
  every at, item in previous {
    if unpinned.has(item) { at < places.size and places[at] is none }
  }
}

// If no pin is new, each item that's still eligible either is pinned where it was, or has room
// there.
proof fn old_pins_leave_room<Item: Key + Owned + Copy>(
  previous: [Item],
  eligible: [Item],
  pins: [Pin<Item>],
  places: [Item?],
  unpinned: Set<Item>,
) {
  require rules.is_distinct(previous) and previous.size <= places.size
  require every pin in pins {
    if eligible.has(pin.item) { previous.get(pin.position) == pin.item }
  }

  require every at, place in places {
    if place is some(item) {
      eligible.has(item) and any pin in pins { pin.position == at and pin.item == item }
    }
  }

  require every item: Item {
    unpinned.has(item) == (eligible.has(item) and not places.has(item))
  }

  claim has_room(previous, unpinned, places)
  claim every at, item in previous {
    places[at] == item or (places[at] is none and unpinned.has(item) == eligible.has(item))
  }
}

// The limit that `improve` keeps among the open places holds for the list with its pins put back.
proof fn limit_carries_to_list<Item: Key + Owned + Copy>(
  previous: [Item],
  list: [Item],
  eligible: [Item],
  pins: [Pin<Item>],
  places: [Item?],
  start: [Item],
  row: [Item],
  max_steps: Int,
) {
  spec open = open_above(places, places.size)

  require previous.size <= list.size and list.size == places.size and rules.is_distinct(list)
  require open <= row.size and row.size == start.size and max_steps >= 0
  require every at, place in places {
    (place is not none) == any pin in pins { pin.position == at and eligible.has(pin.item) }
  }

  require every at, place in places {
    if place is some(item) { list[at] == item } else { list[at] == row[open_above(places, at)] }
  }

  require every at, item in previous {
    if eligible.has(item) {
      if places[at] is some(pinned) {
        pinned == item
      } else {
        start[open_above(places, at)] == item
      }
    }
  }

  require every item in start { row.has(item) and not places.has(item) }
  require every at in 0..open { list.has(row[at]) }
  require order.is_within(start, row, open, max_steps)
  require order.differences(start, row, open) <= 2 * max_steps

  claim rules.each_stays_near(previous, list, eligible, pins, max_steps)
  claim rules.displaced(previous, list, eligible, previous.size) <= 2 * max_steps

  open_places_are_unpinned(places, eligible, pins)
  prove every at in 0..=places.size {
    rules.displaced(previous, list, eligible, at)
      <= order.differences(start, row, open_above(places, at))
  }

  order.differences_add_up(start, row, open_above(places, previous.size), open)
}

proof fn open_places_are_unpinned<Item: Key + Owned + Copy>(
  places: [Item?],
  eligible: [Item],
  pins: [Pin<Item>],
) {
  require every at, place in places {
    (place is not none) == any pin in pins { pin.position == at and eligible.has(pin.item) }
  }

  claim every at in 0..=places.size {
    rules.unpinned_above(at, eligible, pins) == open_above(places, at)
  }
}

// Both ways of counting put a position that's past the end of the list at or past the end of the
// row.
proof fn past_the_end<Item: Key + Owned + Copy>(
  places: [Item?],
  eligible: [Item],
  pins: [Pin<Item>],
  position: Int,
) {
  require position >= places.size
  claim open_above(places, position) == open_above(places, places.size)
  claim rules.unpinned_above(position, eligible, pins)
    >= rules.unpinned_above(places.size, eligible, pins)
}

spec fn is_full_from<Item: Exact>(kept: [Item?], from: Int) -> Bool {
  every at in max(from, 0)..kept.size { kept[at] is not none }
}

// The first of the staying items are in these slots, in order, and the other slots are empty.
spec fn are_in_slots<Item: Exact>(
  previous: [Item],
  staying: [Int],
  slots: [Int],
  kept: [Item?],
) -> Bool {
  slots.size <= staying.size
    and (every i, slot in slots {
      0 <= slot < kept.size
        and 0 <= staying[i] < previous.size
        and kept[slot] == previous[staying[i]]
        and every j in 0..i { slots[j] < slot }
    })
    and every at, place in kept { place is none or slots.has(at) }
}

// What `movement.is_forced` says, of a row whose gaps aren't filled yet.
spec fn is_carried_over<Item: Key + Owned + Copy>(
  kept: [Item?],
  previous: [Item],
  unpinned: Set<Item>,
  places: [Item?],
) -> Bool {
  (every from, item in previous {
    every at, place in kept {
      if place == item {
        (at <= open_above(places, from) or (at > 0 and kept[at - 1] is not none))
          and (at >= open_above(places, from) or is_full_from(kept, at))
          and every above in 0..from {
            if unpinned.has(previous[above]) {
              any slot in 0..at { kept[slot] == previous[above] }
            }
          }
      }
    }
  })
    and every item in previous {
      kept.has(item) or not unpinned.has(item) or is_full_from(kept, 0)
    }
}

proof fn kept_items_are_forced<Item: Key + Owned + Copy>(
  previous: [Item],
  eligible: [Item],
  pins: [Pin<Item>],
  places: [Item?],
  unpinned: Set<Item>,
  kept: [Item?],
  row: [Item],
) {
  require row.size == kept.size and kept.size == open_above(places, places.size)
  require rules.is_distinct(row) and is_carried_over(kept, previous, unpinned, places)
  require every item: Item {
    unpinned.has(item) == movement.is_unpinned(item, eligible, pins)
  }

  require every item in row { unpinned.has(item) }
  require every at in 0..=places.size {
    rules.unpinned_above(at, eligible, pins) == open_above(places, at)
  }

  require every at, place in kept {
    if place is some(item) { row[at] == item and previous.has(item) }
  }

  claim movement.is_forced(row, previous, eligible, pins)

  prove every from in places.size..previous.size {
    open_above(places, from) == row.size and rules.unpinned_above(from, eligible, pins) >= row.size
  } by {
    past_the_end(places, eligible, pins, from)
  }
}
