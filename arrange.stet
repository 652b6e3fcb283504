// Makes the next list from the previous one.

import ./order
import ./pinning { BadPin, Pin }

// Starts from the previous list, makes the changes that eligibility and pins force, and then takes
// up to `max_steps` steps toward the best order.
pub fn next_list<Item: Key + Owned + Copy>(
  previous: [Item],
  eligible: [Item],
  pins: [Pin<Item>],
  size: Size,
  max_steps: Size,
  score: fn(Item) -> F64,
) -> List<Item> fails BadPin {
  candidates = Set.of(eligible)
  places = pinning.reserve(pins, candidates, size)
  unpinned = candidates.filter(item => not places.has(item))

  // From here until the last line, only the open places count.
  kept = carry_over(previous, unpinned, places)
  others = order.best(unpinned.keys().filter(item => not kept.has(item)), kept.size, score)
  var row = pinning.fill(kept, others)
  row.extend(others[kept.count(place => place is none)..])
  order.improve(edit row, kept.size, max_steps, score)
  pinning.fill(places, row)
}

// Returns, for each open place, the previous item that starts there, if any. Items keep their
// order, and also their positions, unless a new pin pushes them down or they must close up to stay
// on the list. If they don't all fit, the last ones are left out.
fn carry_over<Item: Key + Owned + Copy>(
  previous: [Item],
  unpinned: Set<Item>,
  places: [Item?],
) -> List<Item?> {
  var staying = List<Int>()
  for position, item in previous {
    if unpinned.has(item) { staying.push(position) }
  }

  open = places.count(place => place is none)
  var kept = List<Item?>(), next = 0
  for position, place in places {
    if place is not none { continue }
    must_close_up = staying.size - next >= open - kept.size
    if next < staying.size and (staying[next] <= position or must_close_up) {
      kept.push(previous[staying[next]])
      next += 1
    } else {
      kept.push(none)
    }
  }

  kept
}
