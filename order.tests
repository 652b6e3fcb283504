// Each number is its own score.
fn improved(lineup: [Int], shown: Size, max_steps: Size) -> List<Int> {
  var changed = copy lineup
  _ = improve(edit changed, shown, max_steps, number => F64(number), is_overdue: _ => false)
  copy changed[..shown]
}

test "the step that gains most comes first" {
  expect improved([1, 2, 9, 8], 4, 1) == [1, 9, 2, 8]
  expect improved([5, 6, 3, 2, 8, 7], 3, 1) == [5, 6, 8]
}

test "a new item comes in at the bottom, and climbs a place with each step" {
  expect improved([3, 2, 1, 9], 3, 0) == [3, 2, 1]
  expect improved([3, 2, 1, 9], 3, 1) == [3, 2, 9]
  expect improved([3, 2, 1, 9], 3, 2) == [3, 9, 2]
  expect improved([3, 2, 1, 9], 3, 3) == [9, 3, 2]
}

test "an overdue item comes in before a swap that gains more, if it's the best and beats the last" {
  (off_list, expected) = each(([6, 2], [1, 9, 6]), ([6, 7], [9, 1, 5]), ([4, 2], [9, 1, 5]))
  var lineup: List<Int> = [1, 9, 5]
  lineup.extend(off_list)
  _ = improve(edit lineup, 3, 1, number => F64(number), number => number % 2 == 0)
  expect lineup[..3] == expected
}

test "a swap goes before an entry that gains as much" { expect improved([1, 3, 5], 2, 1) == [3, 1] }

test "a tie moves nothing" {
  var lineup: List<Int> = [1, 2, 3, 4]
  _ = improve(edit lineup, 2, 5, _ => 0.5, is_overdue: _ => false)
  expect lineup == [1, 2, 3, 4]
}

test "enough steps reach the best order" (numbers: List<u8>, count: u8) {
  lineup = numbers.map(number => Int(number))
  shown = min(Int(count) % 13, lineup.size)
  expect improved(lineup, shown, 1 << 40) == copy lineup.sorted().reversed()[..shown]
}
