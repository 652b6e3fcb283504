// Makes the next list from the previous one.

part arrange_proofs

import ./crowding
import ./movement
import ./order
import ./pinning { BadPin, Pin, has_no_repeats, open_above }
import ./rules

// Starts from the previous list, makes the changes that eligibility and pins force, and then takes
// up to `max_steps` steps toward the best order.
internal fn next_list<Item: Key + Owned + Copy>(
  previous: [Item],
  eligible: [Item],
  pins: [Pin<Item>],
  size: Size,
  max_steps: Size,
  score: fn(Item) -> F64,
  is_overdue: fn(Item) -> Bool,
) -> List<Item> fails BadPin {
  proved require rules.is_distinct(previous)
  proved require every item in eligible { not score(item).is_nan() }
  claim fails == not rules.can_honor(pins, eligible, size)
  claim if succeeds { rules.is_sound(result, eligible, pins, size) }
  claim if succeeds {
    rules.stays_near_unless_forced(previous, result, eligible, pins, max_steps)
  }

  claim if succeeds {
    movement.follows(previous, result, eligible, pins, max_steps, score)
  }

  claim if succeeds and previous.is_empty() { movement.is_best(result, eligible, pins, score) }

  candidates = Set.of(eligible)
  places = pinning.reserve(pins, candidates, size)
  unpinned = candidates.filter(item => not places.has(item))
  prove places_agree_with_pins(places, eligible, pins)
  prove unpinned_agrees_with_pins(unpinned, eligible, pins)
  proof pinning.enough_are_left(candidates, places, unpinned)

  // From here until the pins are put back, only the open places count.
  kept = carry_over(previous, unpinned, places, score)
  var lineup = starting_lineup(kept, unpinned, score)
  spec start = lineup

  // This is quick to prove here, and unsteady if it's left for later.
  prove every item in start { eligible.has(item) and not places.has(item) }
  path = order.improve(edit lineup, kept.size, max_steps, score, is_overdue)

  // So is this.
  prove every item in lineup { eligible.has(item) and not places.has(item) }
  list = pinning.fill(places, lineup)

  // If nothing forced a move, each item started where it was, so only the steps have moved it.
  prove if rules.is_unforced(previous, list, eligible, pins) {
    rules.stays_near_unless_forced(previous, list, eligible, pins, max_steps)
  } by {
    old_pins_leave_room(previous, eligible, pins, places, unpinned)
    limit_carries_to_list(previous, list, eligible, pins, places, start, lineup, max_steps)
  }

  proof kept_items_are_forced(previous, eligible, pins, places, unpinned, kept, start[..kept.size])
  proof row_drops_the_worst(
    previous,
    eligible,
    pins,
    places,
    unpinned,
    kept,
    start[..kept.size],
    score,
  )
  proof gaps_hold_the_newcomers(previous, eligible, pins, unpinned, kept, start, score)
  prove if order.is_settled(lineup, kept.size, score) {
    movement.is_best(lineup[..kept.size], eligible, pins, score)
  } by {
    settled_is_best(start, lineup, kept.size, unpinned, eligible, pins, score)
  }

  prove movement.is_row_of(lineup[..kept.size], list, eligible, pins) by {
    open_places_are_unpinned(places, eligible, pins)
  }

  prove movement.leads_to(path, previous, list, eligible, pins, max_steps, score)
  prove if previous.is_empty() { movement.is_best(list, eligible, pins, score) } by {
    all_gaps_settle(start, kept, unpinned, score)
    best_row_makes_best_list(list, lineup, places, eligible, pins, score)
  }

  list
}

// Fills the gaps between the kept items with the best of the others, and lines up enough behind
// them to replace them all.
fn starting_lineup<Item: Key + Owned + Copy>(
  kept: [Item?],
  unpinned: Set<Item>,
  score: fn(Item) -> F64,
) -> List<Item> {
  proved require has_no_repeats(kept) and kept.size <= unpinned.size
  proved require every item in unpinned { not score(item).is_nan() }
  claim result.size >= kept.size and rules.is_distinct(result)
  claim every item in result { kept.has(item) or unpinned.has(item) }
  claim every at, place in kept {
    if place is some(item) { result[at] == item }
  }

  claim fills_with_the_best(result, kept, unpinned, score)
  claim lines_up_enough(result, kept.size, unpinned, score)

  left = unpinned.filter(item => not kept.has(item))
  others = left.keys()
  prove rules.is_distinct(others)
  prove every item in unpinned { kept.has(item) or others.has(item) }
  proof pinning.enough_are_left(unpinned, kept, left)
  ranked = order.best(others, kept.size, score)
  gaps = kept.count(place => place is none)
  prove gaps == open_above(kept, kept.size)
  var lineup = pinning.fill(kept, ranked)
  lineup.extend(ranked[gaps..])
  prove every item in ranked { lineup.has(item) }
  proof the_rest_are_no_better(lineup, kept, unpinned, others, ranked, score)
  proof gaps_get_the_best(lineup, kept, unpinned, others, ranked, score)
  lineup
}

// Returns, for each open place, the previous item that starts there, if any. Items keep their
// order, and also their positions, unless a new pin pushes them down or they must close up to stay
// on the list. If they don't all fit, `crowding` decides which are left out.
fn carry_over<Item: Key + Owned + Copy>(
  previous: [Item],
  unpinned: Set<Item>,
  places: [Item?],
  score: fn(Item) -> F64,
) -> List<Item?> {
  proved require rules.is_distinct(previous)
  proved require every item in unpinned { not score(item).is_nan() }
  claim result.size == open_above(places, places.size) and has_no_repeats(result)
  claim every place in result {
    if place is some(item) { unpinned.has(item) and previous.has(item) }
  }

  claim is_carried_over(result, previous, unpinned, places)
  claim drops_the_worst_by_item(result, previous, unpinned, places, score)

  claim if has_room(previous, unpinned, places) {
    every at, item in previous {
      if unpinned.has(item) { result[open_above(places, at)] == item }
    }
  }

  spec is_roomy = has_room(previous, unpinned, places)
  open = places.count(place => place is none)
  staying = staying_positions(previous, unpinned, places, open, score)
  var kept = List<Item?>(), next = 0
  spec var slots: List<Int> = []
  for position, place in places {
    invariant kept.size == open_above(places, position) and 0 <= next <= staying.size
    invariant if is_roomy {
      every i, at in staying {
        if i < next {
          at < position and kept[open_above(places, at)] == previous[at]
        } else {
          at >= position
        }
      }
    }

    invariant slots.size == next and are_in_slots(previous, staying, slots, kept)
    invariant every i, slot in slots {
      slot <= open_above(places, staying[i]) or (slot > 0 and kept[slot - 1] is not none)
    }

    invariant if next < staying.size and kept.size > 0 and kept[kept.size - 1] is none {
      kept.size <= open_above(places, staying[next])
    }

    invariant every i, slot in slots {
      slot >= open_above(places, staying[i])
        or (is_full_from(kept, slot) and staying.size - next >= open - kept.size)
    }

    invariant staying.size - next <= open - kept.size
    invariant staying.size < open or (next == kept.size and is_full_from(kept, 0))

    if place is not none { continue }
    must_close_up = staying.size - next >= open - kept.size
    if next < staying.size and (staying[next] <= position or must_close_up) {
      spec slots = slots + [kept.size]
      kept.push(previous[staying[next]])
      next += 1
    } else {
      kept.push(none)
    }
  }

  prove every at, item in previous { kept.has(item) == staying.has(at) }
  kept
}

// Returns the positions of the previous items that stay, to fill at most the `open` places.
fn staying_positions<Item: Key + Owned + Copy>(
  previous: [Item],
  unpinned: Set<Item>,
  places: [Item?],
  open: Size,
  score: fn(Item) -> F64,
) -> List<Int> {
  spec is_roomy = has_room(previous, unpinned, places)

  proved require open == open_above(places, places.size)
  proved require every item in unpinned { not score(item).is_nan() }
  claim result.size <= open and crowding.is_rising(result)
  claim every at in result { 0 <= at < previous.size and unpinned.has(previous[at]) }
  claim if is_roomy or result.size < open {
    every at, item in previous {
      if unpinned.has(item) { result.has(at) }
    }
  }

  claim if is_roomy {
    every i, at in result { result.size - i <= open - open_above(places, at) }
  }

  claim drops_the_worst_by_position(result, previous, unpinned, places, score)

  var staying = List<Int>()
  for position, item in previous {
    invariant every at in staying { 0 <= at < position and unpinned.has(previous[at]) }
    invariant every at in 0..position {
      if unpinned.has(previous[at]) { staying.has(at) }
    }

    invariant if is_roomy {
      every i, at in staying {
        staying.size - i <= open_above(places, min(position, places.size)) - open_above(places, at)
      }
    }

    if unpinned.has(item) { staying.push(position) }
  }

  prove if is_roomy and staying.size > 0 { staying.size <= open - open_above(places, staying[0]) }
  if staying.size > open {
    is_taken = places.map(place => place is not none)
    crowding.make_room(edit staying, open, is_taken, previous.map(item => score(item)))
  }

  staying
}
