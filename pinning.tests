expect "{BadPin.outside_list(4, 3)}" == "a list of 3 has no position 4 to pin"
expect "{BadPin.two_items(1)}" == "two items are pinned at position 1"
expect "{BadPin.two_positions(0, 2)}" == "one item is pinned at both 0 and 2"

expect "{BadPin.too_few_items(3, 2)}"
  == "a list can't reach the pin at position 3 with only 2 eligible"
