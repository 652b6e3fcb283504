// Decides the order of a list, from a score for each item.

// Returns the `count` items that score highest, best first. Items that tie keep their order.
pub fn best<Item: Key + Owned + Copy>(
  items: [Item],
  count: Size,
  score: fn(Item) -> F64,
) -> List<Item> {
  var ranked = copy items
  ranked.sort_by(item => -score(item))
  ranked.truncate(count)
  ranked
}
