// Decides which of the previous items leave when there's no room for them all. An item is given by
// its position in the previous list.

// Removes items one at a time until the rest fit. `is_taken` says which places pins now have.
internal fn make_room(edit staying: List<Int>, room: Size, is_taken: [Bool], scores: [F64]) {
  proved require is_rising(staying)
  proved require every at in staying { 0 <= at < scores.size and not scores[at].is_nan() }
  claim staying.size == min(room, old staying.size) and is_rising(staying)
  claim every at in staying { (old staying).has(at) }
  claim drops_the_worst_by_score(old staying, staying, is_taken, scores)

  while staying.size > room {
    invariant is_rising(staying) and every at in staying { (old staying).has(at) }
    invariant drops_the_worst_by_score(old staying, staying, is_taken, scores)

    _ = staying.remove(next_to_leave(staying, is_taken, scores))
  }
}

// Of the last item and those whose places were taken, finds the one that scores lowest. In a tie,
// it's the lowest on the list.
fn next_to_leave(staying: [Int], is_taken: [Bool], scores: [F64]) -> Int {
  proved require is_rising(staying) and not staying.is_empty()
  proved require every at in staying { 0 <= at < scores.size and not scores[at].is_nan() }
  spec last = staying[staying.size - 1]

  claim 0 <= result < staying.size
  claim staying[result] == last
    or (is_taken.get(staying[result]) == true and scores[staying[result]] < scores[last])
  claim every at in staying {
    if is_taken.get(at) == true { not leaves_before(at, staying[result], scores) }
  }

  var worst = staying.size - 1
  for index, at in staying {
    if at >= is_taken.size { break }
    if is_taken[at] and leaves_before(at, staying[worst], scores) { worst = index }
  }

  worst
}

fn leaves_before(one: Int, other: Int, scores: [F64]) -> Bool {
  scores[one] < scores[other] or (scores[one] == scores[other] and one > other)
}

pub spec fn is_rising(positions: [Int]) -> Bool {
  every i in 0..positions.size {
    every j in 0..i { positions[j] < positions[i] }
  }
}

// What `movement.drops_the_worst` says, given only each position's score and whether a pin took it.
pub spec fn drops_the_worst_by_score(
  all: [Int],
  staying: [Int],
  is_taken: [Bool],
  scores: [F64],
) -> Bool {
  (every at in all + staying { 0 <= at < scores.size }) and every gone in all {
    every at in staying {
      staying.has(gone)
        or ((is_taken.get(at) != true
            or scores[at] > scores[gone]
            or (scores[at] == scores[gone] and at < gone))
          and (at < gone
            or (is_taken.get(gone) == true
              and any lower in all { lower >= at and scores[lower] > scores[gone] })))
    }
  }
}
