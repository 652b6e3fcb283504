// A slow, plain version of how a list is made, written from README.md and NOTES.md. It shares no
// code with the package, and says exactly which list each call must return.
import random
import shortlist { Learner, Pin }
import ./helpers { showing_of }

// The pins must be ones that can be honored, and no item may be overdue, which takes 1,000 reports
// with a memory.
pub fn expected_list<Item: Key + Owned + Copy>(
  learner: Learner<Item>,
  previous: [Item],
  eligible: [Item],
  pins: [Pin<Item>],
) -> List<Item> {
  active = pins.filter(pin => eligible.has(pin.item))
  unpinned = Set.of(eligible).keys().filter(item => not active.any(pin => pin.item == item))
  positions = List.filled_by(min(learner.size, Set.of(eligible).size), position => position)
  open = positions.filter(position => not active.any(pin => pin.position == position))

  var staying = previous.filter(item => unpinned.has(item))
  while staying.size > open.size {
    at_risk = staying.filter(
      item => item == staying.last() or active.any(pin => previous.get(pin.position) == item)
    )

    // `min_by` takes the first of those that tie, which is then the lowest on the list.
    leaving = at_risk.reversed().min_by(item => learner.optimistic_appeal(item))
    staying.retain(item => item != leaving)
  }

  slots = forced_slots(previous, staying, open)
  var off_list = unpinned.filter(item => not slots.has(item))
  off_list.sort_by(item => -learner.optimistic_appeal(item))
  var row = List<Item>()
  for slot in slots { row.push(slot else off_list.remove(0)) }
  for _ in 0..learner.max_steps { take_step(learner, edit row, edit off_list) }

  for position in positions {
    if active.first_where(pin => pin.position == position) is some(pin) {
      row.insert(position, pin.item)
    }
  }

  row
}

// Returns the previous item, if any, that each of the open positions starts with.
fn forced_slots<Item: Key + Owned + Copy>(
  previous: [Item],
  staying: [Item],
  open: [Int],
) -> List<Item?> {
  // Each item takes the first free position from its own on down, or else goes past the end.
  var slots = List<Item?>()
  for position, item in previous {
    if not staying.has(item) { continue }
    while open.get(slots.size) is some(free) and free < position { slots.push(none) }
    slots.push(item)
  }

  // To make those fit, the lowest gaps close.
  while slots.size > open.size {
    _ = slots.remove(slots.find_last_where(slot => slot is none) else panic("there's room for all"))
  }

  slots.grow_to(open.size, none)
  slots
}

// Takes the step with the largest gap in estimates, and of equal steps the highest.
fn take_step<Item: Key + Owned + Copy>(
  learner: Learner<Item>,
  edit row: List<Item>,
  edit off_list: List<Item>,
) {
  off_list.sort_by(item => -learner.optimistic_appeal(item))
  scores = (row + off_list.first_items(1)).map(item => learner.optimistic_appeal(item))
  gaps = List.filled_by(max(scores.size - 1, 0), at => scores[at + 1] - scores[at])
  largest = gaps.max() else return
  if largest <= 0.0 { return }

  at = gaps.find(largest) else panic("the largest gap is one of them")
  if at + 1 < row.size { row.swap(at, at + 1) } else { swap(edit row[at], edit off_list[0]) }
}

// Returns a learner for which each item has been passed over that many times.
fn taught(size: Size, max_steps: Size, passes: [Int]) -> Learner<Int> {
  var learner = Learner<Int>.new(size, max_steps)
  for item, count in passes {
    for _ in 0..count { learner.record(showing_of([item]), chosen: none) }
  }

  learner
}

// Returns every set of up to two pins on these items, in a list of this size.
fn pin_sets(items: [Int], size: Int) -> List<List<Pin<Int>>> {
  pins = items.flat_map(item => List.filled_by(size, position => Pin<Int> { item, position }))
  var sets: List<List<Pin<Int>>> = [[]]
  for first in pins {
    sets.push([first])
    for second in pins {
      if first.position < second.position and first.item != second.item {
        sets.push([first, second])
      }
    }
  }

  sets
}

// The previous list is nearly backward, so any step too many or too few shows.
test "every small change of eligibility and pins gives the model's list" {
  learner = taught(size: 4, max_steps: each(0, 1, 2), passes: [9, 7, 7, 3, 5, 0])
  previous = showing_of([0, 1, 2, 3, 4][..each(0, 2, 4, 5)])
  for members in 0..64 {
    eligible = [5, 4, 3, 2, 1, 0].filter(item => (members >> item) % 2 == 1)
    for pins in pin_sets(eligible, min(4, eligible.size)) {
      expect learner.show_after(previous, eligible, pins).items
        == expected_list(learner, previous.items, eligible, pins)
    }
  }
}

test "whichever places pins take, and whatever the estimates, the model's items leave" {
  passes = [each(1, 2, 3), each(1, 2, 3), each(1, 2, 3), each(1, 2, 3), 2]
  learner = taught(size: 4, max_steps: 0, passes: passes)
  eligible = List.filled_by(9, item => item)
  for length in 3..=5 {
    previous = showing_of(eligible[..length])
    for places in 0..16 {
      pins = [0, 1, 2, 3]
        .filter(at => (places >> at) % 2 == 1)
        .map(at => Pin<Int> { item: 5 + at, position: at })
      expect learner.show_after(previous, eligible, pins).items
        == expected_list(learner, previous.items, eligible, pins)
    }
  }
}

// Few different counts make for many ties.
test "larger lists and more steps give the model's list" (seed: u32) {
  var rng = random.new(seed), items = List.filled_by(14, item => item)
  learner = taught(rng.below(9), rng.below(1 + rng.below(40)), items.map(_ => rng.below(4) * 8))

  rng.shuffle(edit items)
  previous = showing_of(items[..rng.below(10)])
  rng.shuffle(edit items)
  eligible = copy items[rng.below(1 + rng.below(15))..]
  pins = rng.choice(pin_sets(eligible.last_items(2), min(learner.size, eligible.size))) else []
  expect learner.show_after(previous, eligible, pins).items
    == expected_list(learner, previous.items, eligible, pins)
}
