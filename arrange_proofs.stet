// Why `next_list` keeps the rules of movement. None of this is compiled.

part of arrange

// A place holds an item just if that item is eligible, and is pinned there.
spec fn places_agree_with_pins<Item: Key + Owned + Copy>(
  places: [Item?],
  eligible: [Item],
  pins: [Pin<Item>],
) -> Bool {
  (every pin in pins {
    if eligible.has(pin.item) {
      0 <= pin.position < places.size and places[pin.position] == pin.item
    }
  })
    and every at, place in places {
      if place is some(item) {
        eligible.has(item) and any pin in pins { pin.position == at and pin.item == item }
      }
    }
}

// The set holds just the eligible items that have no pin.
spec fn unpinned_agrees_with_pins<Item: Key + Owned + Copy>(
  unpinned: Set<Item>,
  eligible: [Item],
  pins: [Pin<Item>],
) -> Bool {
  every item: Item {
    unpinned.has(item) == movement.is_unpinned(item, eligible, pins)
  }
}

// Each item that's to stay was at a position that's still open.
spec fn has_room<Item: Key + Owned + Copy>(
  previous: [Item],
  unpinned: Set<Item>,
  places: [Item?],
) -> Bool {
  every at, item in previous {
    if unpinned.has(item) { at < places.size and places[at] is none }
  }
}

// If no pin is new, each item that's still eligible either is pinned where it was, or has room
// there.
proof fn old_pins_leave_room<Item: Key + Owned + Copy>(
  previous: [Item],
  eligible: [Item],
  pins: [Pin<Item>],
  places: [Item?],
  unpinned: Set<Item>,
) {
  require rules.is_distinct(previous) and previous.size <= places.size
  require every pin in pins {
    if eligible.has(pin.item) { previous.get(pin.position) == pin.item }
  }

  require places_agree_with_pins(places, eligible, pins)
  require unpinned_agrees_with_pins(unpinned, eligible, pins)
  claim has_room(previous, unpinned, places)
  claim every at, item in previous {
    places[at] == item or (places[at] is none and unpinned.has(item) == eligible.has(item))
  }
}

// The limit that `improve` keeps among the open places holds for the list with its pins put back.
proof fn limit_carries_to_list<Item: Key + Owned + Copy>(
  previous: [Item],
  list: [Item],
  eligible: [Item],
  pins: [Pin<Item>],
  places: [Item?],
  start: [Item],
  lineup: [Item],
  max_steps: Int,
) {
  spec open = open_above(places, places.size)

  require previous.size <= list.size and list.size == places.size and rules.is_distinct(list)
  require open <= lineup.size and lineup.size == start.size and max_steps >= 0
  require places_agree_with_pins(places, eligible, pins)
  require every at, place in places {
    if place is some(item) { list[at] == item } else { list[at] == lineup[open_above(places, at)] }
  }

  require every at, item in previous {
    if eligible.has(item) {
      if places[at] is some(pinned) {
        pinned == item
      } else {
        start[open_above(places, at)] == item
      }
    }
  }

  require every item in start { lineup.has(item) and not places.has(item) }
  require every at in 0..open { list.has(lineup[at]) }
  require order.each_moved_at_most(start, lineup, open, max_steps)
  require order.differences(start, lineup, open) <= 2 * max_steps

  claim rules.each_stays_near(previous, list, eligible, pins, max_steps)
  claim rules.displaced(previous, list, eligible, previous.size) <= 2 * max_steps

  open_places_are_unpinned(places, eligible, pins)
  prove every at in 0..=places.size {
    rules.displaced(previous, list, eligible, at)
      <= order.differences(start, lineup, open_above(places, at))
  }

  order.differences_add_up(start, lineup, open_above(places, previous.size), open)
}

proof fn open_places_are_unpinned<Item: Key + Owned + Copy>(
  places: [Item?],
  eligible: [Item],
  pins: [Pin<Item>],
) {
  require places_agree_with_pins(places, eligible, pins)
  claim every at in 0..=places.size {
    rules.unpinned_above(at, eligible, pins) == open_above(places, at)
  }
}

spec fn is_full_from<Item: Exact>(kept: [Item?], from: Int) -> Bool {
  every at in max(from, 0)..kept.size { kept[at] is not none }
}

// The first of the staying items are in these slots, in order, and the other slots are empty.
spec fn are_in_slots<Item: Exact>(
  previous: [Item],
  staying: [Int],
  slots: [Int],
  kept: [Item?],
) -> Bool {
  slots.size <= staying.size
    and (every i, slot in slots {
      0 <= slot < kept.size
        and 0 <= staying[i] < previous.size
        and kept[slot] == previous[staying[i]]
        and every j in 0..i { slots[j] < slot }
    })
    and every at, place in kept { place is none or slots.has(at) }
}

// What `movement.is_forced` says, of a row whose gaps aren't filled yet.
spec fn is_carried_over<Item: Key + Owned + Copy>(
  kept: [Item?],
  previous: [Item],
  unpinned: Set<Item>,
  places: [Item?],
) -> Bool {
  opaque
  (every from, item in previous {
    every at, place in kept {
      if place == item {
        (at <= open_above(places, from) or (at > 0 and kept[at - 1] is not none))
          and (at >= open_above(places, from) or is_full_from(kept, at))
          and every above in 0..from {
            if kept.has(previous[above]) {
              any slot in 0..at { kept[slot] == previous[above] }
            }
          }
      }
    }
  })
    and every item in previous {
      kept.has(item) or not unpinned.has(item) or is_full_from(kept, 0)
    }
}

proof fn kept_items_are_forced<Item: Key + Owned + Copy>(
  previous: [Item],
  eligible: [Item],
  pins: [Pin<Item>],
  places: [Item?],
  unpinned: Set<Item>,
  kept: [Item?],
  row: [Item],
) {
  require row.size == kept.size and kept.size == open_above(places, places.size)
  require rules.is_distinct(row) and is_carried_over(kept, previous, unpinned, places)
  require unpinned_agrees_with_pins(unpinned, eligible, pins)
  require every item in row { unpinned.has(item) }
  require places_agree_with_pins(places, eligible, pins)
  require every at, place in kept {
    if place is some(item) { row[at] == item and previous.has(item) }
  }

  claim movement.is_forced(row, previous, eligible, pins)

  open_places_are_unpinned(places, eligible, pins)
  prove every from in places.size..previous.size {
    open_above(places, from) == row.size and rules.unpinned_above(from, eligible, pins) >= row.size
  }

  // No gap holds a previous item.
  prove every at, item in row {
    if previous.has(item) { kept[at] == item }
  }

  // So they're in the order that they were kept in. Some types of item need this spelled out.
  prove every from, item in previous {
    every above in 0..from {
      if row.find(item) is some(at) and row.has(previous[above]) { row[..at].has(previous[above]) }
    }
  } by {
    if row.find(item) is some(place) {
      // It's where it was kept, so what's known of `kept` applies.
      prove kept[place] == item
      prove if kept.has(previous[above]) {
        any slot in 0..place { kept[slot] == previous[above] }
      }
    }
  }
}

// `movement.drops_the_worst` is the rule for who leaves when pins leave no room. It reaches the row
// through three restatements, each in the terms that one function has:
// - `crowding.drops_the_worst_by_score`, for `make_room`, which knows scores but no items.
// - `drops_the_worst_by_position`, for `staying_positions`, which returns the positions that stay.
// - `drops_the_worst_by_item`, for `carry_over`, which returns the items that stay.
//
// The last two share this, the rule for one item that stayed `at` and one that left `from`.
spec fn drops_the_worst_of_two<Item: Key + Owned + Copy>(
  at: Int,
  from: Int,
  previous: [Item],
  unpinned: Set<Item>,
  places: [Item?],
  score: fn(Item) -> F64,
) -> Bool {
  if not (0 <= at < previous.size and 0 <= from < previous.size) { return false }
  (at >= places.size
      or places[at] is none
      or score(previous[at]) > score(previous[from])
      or (score(previous[at]) == score(previous[from]) and at < from))
    and (at < from
      or (from < places.size and places[from] is not none and any lower in at..previous.size {
        unpinned.has(previous[lower]) and score(previous[lower]) > score(previous[from])
      }))
}

spec fn drops_the_worst_by_position<Item: Key + Owned + Copy>(
  staying: [Int],
  previous: [Item],
  unpinned: Set<Item>,
  places: [Item?],
  score: fn(Item) -> F64,
) -> Bool {
  opaque
  every from, gone in previous {
    every at in staying {
      staying.has(from)
        or not unpinned.has(gone)
        or drops_the_worst_of_two(at, from, previous, unpinned, places, score)
    }
  }
}

spec fn drops_the_worst_by_item<Item: Key + Owned + Copy>(
  kept: [Item?],
  previous: [Item],
  unpinned: Set<Item>,
  places: [Item?],
  score: fn(Item) -> F64,
) -> Bool {
  opaque
  every from, gone in previous {
    every at, item in previous {
      if unpinned.has(gone) and not kept.has(gone) and kept.has(item) {
        drops_the_worst_of_two(at, from, previous, unpinned, places, score)
      }
    }
  }
}

proof fn row_drops_the_worst<Item: Key + Owned + Copy>(
  previous: [Item],
  eligible: [Item],
  pins: [Pin<Item>],
  places: [Item?],
  unpinned: Set<Item>,
  kept: [Item?],
  row: [Item],
  score: fn(Item) -> F64,
) {
  require row.size == kept.size and drops_the_worst_by_item(kept, previous, unpinned, places, score)
  require is_carried_over(kept, previous, unpinned, places)
  require unpinned_agrees_with_pins(unpinned, eligible, pins)
  require places_agree_with_pins(places, eligible, pins)
  require every at, place in kept {
    if place is some(item) { row[at] == item }
  }

  claim movement.drops_the_worst(row, previous, eligible, pins, score)
}

// Each gap has the best item that isn't kept, and isn't in a higher gap.
spec fn fills_with_the_best<Item: Key + Owned + Copy>(
  lineup: [Item],
  kept: [Item?],
  unpinned: Set<Item>,
  score: fn(Item) -> F64,
) -> Bool {
  opaque
  kept.size <= lineup.size and every at, place in kept {
    if place is none {
      every other in unpinned {
        score(lineup[at]) >= score(other) or kept.has(other) or lineup[..at].has(other)
      }
    }
  }
}

proof fn gaps_get_the_best<Item: Key + Owned + Copy>(
  lineup: [Item],
  kept: [Item?],
  unpinned: Set<Item>,
  others: [Item],
  ranked: [Item],
  score: fn(Item) -> F64,
) {
  require every item in unpinned { kept.has(item) or others.has(item) }
  require order.are_the_best(ranked, others, score)
  require kept.size <= lineup.size and open_above(kept, kept.size) <= ranked.size
  require every at, place in kept {
    if place is none { ranked.get(open_above(kept, at)) == lineup[at] }
  }

  claim fills_with_the_best(lineup, kept, unpinned, score)

  prove every at, place in kept {
    if place is none {
      every item in ranked[..open_above(kept, at)] { lineup[..at].has(item) }
    }
  } by {
    filled_from_the_top(kept, ranked, lineup, at)
  }
}

proof fn gaps_hold_the_newcomers<Item: Key + Owned + Copy>(
  previous: [Item],
  eligible: [Item],
  pins: [Pin<Item>],
  unpinned: Set<Item>,
  kept: [Item?],
  lineup: [Item],
  score: fn(Item) -> F64,
) {
  require fills_with_the_best(lineup, kept, unpinned, score)
  require unpinned_agrees_with_pins(unpinned, eligible, pins)
  require every at, place in kept {
    if place is some(item) { lineup[at] == item and previous.has(item) }
  }

  claim movement.has_best_newcomers(lineup[..kept.size], previous, eligible, pins, score)
}

proof fn filled_from_the_top<Item: Exact>(
  places: [Item?],
  items: [Item],
  filled: [Item],
  count: Int,
) {
  require 0 <= count <= places.size <= filled.size and open_above(places, places.size) <= items.size
  require every at, place in places {
    if place is none { items.get(open_above(places, at)) == filled[at] }
  }

  claim every i in 0..min(open_above(places, count), items.size) { filled[..count].has(items[i]) }

  if count > 0 { filled_from_the_top(places, items, filled, count - 1) }
}

// An item is only left out of the lineup if enough that are as good could fill all the places on
// show.
spec fn lines_up_enough<Item: Key + Owned + Copy>(
  lineup: [Item],
  shown: Int,
  unpinned: Set<Item>,
  score: fn(Item) -> F64,
) -> Bool {
  opaque
  every item in unpinned { lineup.has(item) or as_good_as(lineup, item, score) >= shown }
}

spec fn as_good_as<Item: Exact>(lineup: [Item], rival: Item, score: fn(Item) -> F64) -> Int {
  lineup.count(item => score(item) >= score(rival))
}

proof fn the_rest_are_no_better<Item: Key + Owned + Copy>(
  lineup: [Item],
  kept: [Item?],
  unpinned: Set<Item>,
  others: [Item],
  ranked: [Item],
  score: fn(Item) -> F64,
) {
  require every item in unpinned { kept.has(item) or others.has(item) }
  require order.are_the_best(ranked, others, score)
  require rules.is_distinct(ranked) and ranked.size == min(kept.size, others.size)
  require every item in ranked { others.has(item) and lineup.has(item) }
  require every place in kept {
    if place is some(item) { lineup.has(item) }
  }

  claim lines_up_enough(lineup, kept.size, unpinned, score)

  // If an item wasn't ranked, there were more than enough others, and each that was is as good.
  prove every rival in unpinned {
    if not lineup.has(rival) { as_good_as(lineup, rival, score) >= kept.size }
  } by {
    // The rival is one more than those ranked, so the ranking didn't run short.
    prove others.has(rival) and not ranked.has(rival)
    pigeonhole(ranked + [rival], item => item, others)
    count_as_good(ranked, lineup, rival, score)
  }
}

proof fn count_as_good<Item: Exact>(
  ranked: [Item],
  lineup: [Item],
  rival: Item,
  score: fn(Item) -> F64,
) {
  require rules.is_distinct(ranked)
  require every item in ranked { lineup.has(item) and score(item) >= score(rival) }
  claim as_good_as(lineup, rival, score) >= ranked.size

  pigeonhole(ranked, item => item, lineup.filter(item => score(item) >= score(rival)))
}

// If nothing in the lineup could take a step, then nor could an item that was left out of it.
proof fn settled_is_best<Item: Key + Owned + Copy>(
  start: [Item],
  lineup: [Item],
  shown: Int,
  unpinned: Set<Item>,
  eligible: [Item],
  pins: [Pin<Item>],
  score: fn(Item) -> F64,
) {
  require 0 <= shown <= lineup.size and is_permutation(lineup, start)
  require every item in lineup { not score(item).is_nan() }
  require order.is_settled(lineup, shown, score) and lines_up_enough(start, shown, unpinned, score)
  require unpinned_agrees_with_pins(unpinned, eligible, pins)
  claim movement.is_best(lineup[..shown], eligible, pins, score)

  prove every rival in unpinned {
    if not lineup.has(rival) {
      every at in 0..shown { score(lineup[at]) >= score(rival) }
    }
  } by {
    prove as_good_as(lineup, rival, score) == as_good_as(start, rival, score)
    prove every at in 0..shown { score(lineup[at]) >= score(rival) } by {
      none_as_good_below(lineup, shown, at, rival, score)
    }
  }
}

proof fn none_as_good_below<Item: Exact>(
  lineup: [Item],
  shown: Int,
  at: Int,
  rival: Item,
  score: fn(Item) -> F64,
) {
  require 0 <= at < shown <= lineup.size and order.is_settled(lineup, shown, score)
  claim score(lineup[at]) >= score(rival) or as_good_as(lineup, rival, score) <= at

  count_join(lineup[..at], lineup[at..], item => score(item) >= score(rival))
}

proof fn all_gaps_settle<Item: Key + Owned + Copy>(
  lineup: [Item],
  kept: [Item?],
  unpinned: Set<Item>,
  score: fn(Item) -> F64,
) {
  require fills_with_the_best(lineup, kept, unpinned, score)
    and every place in kept { place is none }
  require rules.is_distinct(lineup) and every item in lineup { unpinned.has(item) }
  claim order.is_settled(lineup, kept.size, score)
}

proof fn best_row_makes_best_list<Item: Key + Owned + Copy>(
  list: [Item],
  lineup: [Item],
  places: [Item?],
  eligible: [Item],
  pins: [Pin<Item>],
  score: fn(Item) -> F64,
) {
  spec open = open_above(places, places.size)

  require list.size == places.size and open <= lineup.size
  require movement.is_best(lineup[..open], eligible, pins, score)
  require every at, place in places {
    if place is none {
      lineup.get(open_above(places, at)) == list[at]
    } else {
      not movement.is_unpinned(list[at], eligible, pins)
    }
  }

  claim movement.is_best(list, eligible, pins, score)

  prove every at, item in list {
    every other in eligible {
      if movement.is_unpinned(item, eligible, pins)
          and movement.is_unpinned(other, eligible, pins) {
        score(item) >= score(other) or list[..at].has(other)
      }
    }
  } by {
    filled_from_the_top(places, lineup, list, at)
  }
}
