// Decides the order of a list, from a score for each item.

import ./rules

// Returns the `count` items that score highest, best first. Items that tie keep their order.
pub fn best<Item: Key + Owned + Copy>(
  items: [Item],
  count: Size,
  score: fn(Item) -> F64,
) -> List<Item> {
  claim result.size == min(count, items.size)
  claim every item in result { items.has(item) }
  claim if rules.is_distinct(items) { rules.is_distinct(result) }

  var ranked = copy items
  ranked.sort_by(item => -score(item))
  ranked.truncate(count)
  ranked
}

// Takes up to `max_steps` steps toward the best order, each time the one that gains most. The first
// `shown` items of the row are on show, and the rest are waiting. In a step, two neighbors on show
// trade places, or the last of them trades with the best that's waiting. A tie moves nothing.
pub fn improve<Item: Key + Owned + Copy>(
  edit row: List<Item>,
  shown: Size,
  max_steps: Size,
  score: fn(Item) -> F64,
) {
  require shown <= row.size
  claim row.size == old row.size and is_permutation(row, old row)
  claim if rules.is_distinct(old row) { rules.is_distinct(row) }
  claim every item in row { (old row).has(item) }

  for _ in 0..max_steps {
    (upper, lower) = best_step(row.map(item => score(item)), shown) else return
    row.swap(upper, lower)
  }
}

// Returns the two positions to swap, or none if no step would raise a better item.
fn best_step(scores: [F64], shown: Size) -> (Int, Int)? {
  require shown <= scores.size
  claim if result is some((upper, lower)) {
    0 <= upper < lower < scores.size and upper == min(lower, shown) - 1
  }

  var step: (Int, Int)? = none, most_gain = 0.0
  for lower in 1..scores.size {
    upper = min(lower, shown) - 1
    if upper >= 0 and scores[lower] - scores[upper] > most_gain {
      step = (upper, lower)
      most_gain = scores[lower] - scores[upper]
    }
  }

  step
}
