// Each number is its own score.
fn improved(row: [Int], shown: Size, max_steps: Size) -> List<Int> {
  var changed = copy row
  _ = improve(edit changed, shown, max_steps, number => F64(number), is_overdue: _ => false)
  copy changed[..shown]
}

test "the step that gains most comes first" {
  expect improved([1, 2, 9, 8], 4, 1) == [1, 9, 2, 8]
  expect improved([5, 6, 3, 2, 8, 7], 3, 1) == [5, 6, 8]
}

test "a new item comes in at the bottom, and climbs a place with each step" {
  expect improved([3, 2, 1, 9], 3, 0) == [3, 2, 1]
  expect improved([3, 2, 1, 9], 3, 1) == [3, 2, 9]
  expect improved([3, 2, 1, 9], 3, 2) == [3, 9, 2]
  expect improved([3, 2, 1, 9], 3, 3) == [9, 3, 2]
}

test "an overdue item comes in before a swap that gains more, if it's the best and beats the last" {
  (off_list, expected) = each(([6, 2], [1, 9, 6]), ([6, 7], [9, 1, 5]), ([4, 2], [9, 1, 5]))
  var row: List<Int> = [1, 9, 5]
  row.extend(off_list)
  _ = improve(edit row, 3, 1, number => F64(number), number => number % 2 == 0)
  expect row[..3] == expected
}

test "a swap goes before an entry that gains as much" { expect improved([1, 3, 5], 2, 1) == [3, 1] }

test "a tie moves nothing" {
  var row: List<Int> = [1, 2, 3, 4]
  _ = improve(edit row, 2, 5, _ => 0.5, is_overdue: _ => false)
  expect row == [1, 2, 3, 4]
}

test "enough steps reach the best order" (numbers: List<u8>, count: u8) {
  row = numbers.map(number => Int(number))
  shown = min(Int(count) % 13, row.size)
  expect improved(row, shown, 1 << 40) == copy row.sorted().reversed()[..shown]
}
