// Each number is its own score, and a pin is an item and its position.
fn next(
  previous: [Int],
  eligible: [Int],
  pins: [(Int, Int)] = [],
  max_steps: Size = 0,
) -> List<Int> {
  as_pins = pins.map(((item, position)) => Pin<Int> { item, position })
  next_list(
    previous,
    eligible,
    as_pins,
    4,
    max_steps,
    number => F64(number),
    is_overdue: _ => false,
  )
}

test "a first list is in the best order at once" {
  expect next([], [1, 5, 3, 6, 2]) == [6, 5, 3, 2]
}

test "the best of the rest fill the places of items that are no longer eligible" {
  expect next([1, 2, 3, 4], [2, 4, 5, 6, 7]) == [7, 2, 6, 4]
}

test "items close up only as far as a shorter list forces them to" {
  expect next([1, 2, 3, 4], [4, 2]) == [2, 4]
  expect next([1, 2, 3, 4], [1, 4, 9]) == [1, 9, 4]
}

test "a list grows at the bottom" { expect next([1, 2], [9, 8, 2, 1]) == [1, 2, 9, 8] }

test "a new pin pushes items down, as far as the first free place" {
  expect next([1, 5, 3, 4], [1, 5, 3, 4, 9], [(9, 1)]) == [1, 9, 5, 3]
  expect next([1, 2, 3, 4], [1, 2, 3, 4, 9], [(3, 0)]) == [3, 1, 2, 4]
}

test "an item whose place is pinned leaves in place of a better one at the end" {
  expect next([1, 2, 3, 4], [1, 2, 3, 4, 9], [(9, 1)]) == [1, 9, 3, 4]
}

test "an item that's no longer pinned starts from where it was" {
  expect next([1, 9, 8, 7], [1, 7, 8, 9], max_steps: 1) == [9, 1, 8, 7]
}

test "a pin isn't a wall" {
  expect next([1, 5, 3, 2], [1, 2, 3, 5], [(5, 1)], max_steps: 1) == [3, 5, 1, 2]
  expect next([4, 3, 2, 1], [1, 2, 3, 4, 9], [(1, 3)], max_steps: 1) == [4, 3, 9, 1]
}

test "enough steps replace the whole list" {
  expect next([1, 2, 3, 4], [1, 2, 3, 4, 5, 6, 7, 8, 9], max_steps: 99) == [9, 8, 7, 6]
}
