// Checks how old feedback fades, through the public calls.
import shortlist { BadMemory, CountIsFull, Learner, NoSuchPosition, Pin }
import ./helpers { letters, seeded, showing_of, tallies }

test "each fade halves every tally, and drops those that are left with nothing" {
  var learner = seeded([(5, 3), (1, 1), (1, 0), (0, 1)])
  for expected in ["a 3/1, b 1/0", "a 2/0", "a 1/0", "", ""] {
    learner.fade()
    expect tallies(learner) == expected and learner.reports == 1000
  }
}

test "a fade drops a tally that was loaded empty" {
  var learner = seeded([(0, 0), (2, 2)])
  learner.fade()
  expect tallies(learner) == "b 1/1"
}

test "after a fade, an item that was written off climbs the list a step at a time" {
  var learner = seeded([(8, 2), (7, 2), (6, 2), (0, 1)])
  expect learner.show(letters[..4]).items == ["a", "b", "c"]

  learner.fade()
  expect tallies(learner) == "a 4/1, b 4/1, c 3/1" and learner.optimistic_appeal("d") == 1.0
  expect learner.show(letters[..4]).items == ["a", "b", "d"]
  expect learner.show(letters[..4]).items == ["a", "d", "b"]
  expect learner.show(letters[..4]).items == ["d", "a", "b"]
}

test "a report halves the full tallies that it reaches, and a refused one halves none" {
  var learner = seeded([(3, 7), (5, 5), (1, 9)])
  learner.set_memory(10)
  showing = showing_of(["a", "b", "c"])
  expect learner.record(showing, chosen: 3) fails NoSuchPosition { position: 3, size: 3 }
  expect tallies(learner) == "a 3/7, b 5/5, c 1/9"

  learner.record(showing, chosen: 1)
  expect tallies(learner) == "a 2/4, b 4/2, c 1/9" and learner.reports == 1001
}

test "a tally may fill the memory, and is only halved by the report after that" {
  var learner = seeded([(2, 7)])
  learner.set_memory(10)
  for expected in ["a 2/8", "a 1/5"] {
    learner.record(showing_of(["a"]), chosen: none)
    expect tallies(learner) == expected
  }
}

test "setting a memory halves each tally until it fits, and raising or removing it halves none" {
  var learner = seeded([(25, 75), (4, 6), (0, 11)])
  learner.set_memory(10)
  expect tallies(learner) == "a 2/4, b 4/6, c 0/5"
  expect learner.memory == 10 and learner.reports == 1000

  looser: Int? = each(none, 11)
  learner.set_memory(looser)
  learner.record(showing_of(["b"]), chosen: 0)
  expect tallies(learner) == "a 2/4, b 5/6, c 0/5" and learner.memory == looser
}

test "a memory that's out of range is refused, and changes nothing" {
  var learner = seeded([(25, 75), (4, 6), (0, 11)])
  learner.set_memory(each(none, 50))
  before = copy learner
  memory = each(0, -1, Int.min_value(), (1 << 56) + 1, Int.max_value())
  expect learner.set_memory(memory) fails BadMemory { memory }
  expect learner == before
}

expect "{BadMemory { memory: 0 }}"
  == "a memory of 0 has no room for a pick or a pass, so it must be at least 1"

expect "{BadMemory { memory: 1 << 57 }}"
  == "a memory of 144115188075855872 is over 2^56, the most that can be counted"

test "a memory of 1 keeps only the last report" {
  var learner = Learner<Text>.new(3)
  expect learner.memory is none

  learner.set_memory(1)
  reports: List<(Int?, Str)> = [(0, "a 1/0"), (0, "a 1/0"), (none, "a 0/1")]
  for (chosen, expected) in reports {
    learner.record(showing_of(["a"]), chosen)
    expect tallies(learner) == expected
  }
}

test "a memory never forgets an item's last pick" {
  var learner = seeded([(1, 0)])
  learner.set_memory(200)
  showing = showing_of(["a"])
  for _ in 0..10_000 { learner.record(showing, chosen: none) }
  expect tallies(learner) == "a 1/100"
}

test "a late report counts under today's memory, for a pinned item as for any other" {
  var learner = seeded([(6, 14), (5, 5), (1, 9), (2, 8)])
  early = learner.show(["a", "b", "c"], [Pin { item: "a", position: 0 }])
  expect early.items == ["a", "b", "c"]

  learner.set_memory(10)
  learner.record(early, chosen: 1)
  expect tallies(learner) == "a 2/4, b 4/2, c 1/9, d 2/8"
}

test "a memory makes room in a full count" {
  var learner = seeded([(0, 1 << 56)])
  expect learner.record(showing_of(["a"]), chosen: none) fails CountIsFull {}

  learner.set_memory(1 << 56)
  learner.record(showing_of(["a"]), chosen: none)
  expect tallies(learner) == "a 0/{(1 << 55) + 1}"
}

test "the largest tally can be fitted to the smallest memory" {
  var learner = seeded([(1 << 56, 1 << 56), (0, 1 << 56)])
  learner.set_memory(1)
  expect tallies(learner) == "a 1/0, b 0/1"
}

// This would run out of time if each report looked at every tally.
test "a report stays cheap however many items are known" {
  var learner = Learner<Int>.new(1)
  learner.set_memory(10)
  for item in 0..200_000 { learner.record(learner.show([item]), chosen: none) }
  showing = learner.show([0])
  for _ in 0..200_000 { learner.record(showing, chosen: 0) }
  expect learner.reports == 400_000 and learner.tally(199_999).passed_over == 1
}
