// Checks reports that say how many items were seen, through the public calls.
import shortlist { BadSeenCount, ChoiceNotSeen, CountIsFull, Learner, NoSuchPosition, Pin }
import ./helpers { letters, seeded, showing_of, tallies }

test "with no choice, only the items that were seen are passed over" {
  var learner = Learner<Text>.new(4)
  learner.record_seen(learner.show(letters[..4]), chosen: none, seen: 2)
  expect tallies(learner) == "a 0/1, b 0/1" and learner.reports == 1
  expect learner.show(letters[..4]).items == ["a", "c", "b", "d"]
}

test "the choice is credited, and the items above it are passed over" {
  var learner = Learner<Text>.new(4)
  learner.record_seen(learner.show(letters[..4]), chosen: 2, seen: 3)
  expect tallies(learner) == "a 0/1, b 0/1, c 1/0"
}

test "an item below the choice is left alone even if it was seen" {
  var learner = seeded([(3, 7), (5, 5), (1, 9)])
  learner.set_memory(10)
  learner.record_seen(showing_of(letters[..4]), chosen: 1, seen: each(3, 4))
  expect tallies(learner) == "a 2/4, b 4/2, c 1/9"
}

test "seeing nothing still counts as a report, and seeing it all is like giving no number" {
  var learner = Learner<Text>.new(4)
  showing = learner.show(letters[..4])
  learner.record_seen(showing, chosen: none, seen: 0)
  expect tallies(learner) == "" and learner.reports == 1

  learner.record_seen(showing, chosen: none, seen: 4)
  expect tallies(learner) == "a 0/1, b 0/1, c 0/1, d 0/1"

  learner.record(showing, chosen: none)
  expect tallies(learner) == "a 0/2, b 0/2, c 0/2, d 0/2" and learner.reports == 3
}

test "a number that isn't from 0 to the showing's length is refused, whatever was chosen in it" {
  var learner = Learner<Text>.new(4)
  showing = learner.show(["a", "b", "c"])
  chosen: Int? = each(none, 0, 2)
  seen = each(4, -1, Int.min_value(), Int.max_value())
  expect learner.record_seen(showing, chosen, seen) fails BadSeenCount { seen, size: 3 }
  expect tallies(learner) == "" and learner.reports == 0
}

expect "{BadSeenCount { seen: 4, size: 3 }}" == "the number seen can't be 4 for a list of 3 items"

test "a choice that wasn't seen is refused" {
  var learner = Learner<Text>.new(4)
  showing = learner.show(["a", "b", "c"])
  (position, seen) = each((2, 2), (0, 0), (2, 1))
  expect learner.record_seen(showing, position, seen) fails ChoiceNotSeen { position, seen }
  expect tallies(learner) == "" and learner.reports == 0
}

expect "{ChoiceNotSeen { position: 2, seen: 1 }}"
  == "the choice at position 2 wasn't seen, since the number seen is 1"

test "a position outside the showing is refused as that, whatever the number" {
  var learner = Learner<Text>.new(4)
  showing = learner.show(["a", "b", "c"])
  position = each(3, -1)
  seen = each(-1..=4)
  expect learner.record_seen(showing, position, seen) fails NoSuchPosition { position, size: 3 }
  expect tallies(learner) == "" and learner.reports == 0
}

test "a full tally is only halved if its item was seen" {
  var learner = seeded([(3, 7), (5, 5), (1, 9)])
  learner.set_memory(10)
  learner.record_seen(showing_of(letters[..4]), chosen: none, seen: 2)
  expect tallies(learner) == "a 2/4, b 3/3, c 1/9"
}

test "the number counts from the top of the list that was shown, pins included" {
  var learner = Learner<Text>.new(4)
  pins = [Pin<Text> { item: "d", position: 0 }]
  early = learner.show(letters[..4], pins)
  expect early.items == ["d", "a", "b", "c"]
  expect learner.show(["b", "c"], pins).items == ["b", "c"]

  learner.record_seen(early, chosen: none, seen: 2)
  expect tallies(learner) == "d 0/1, a 0/1"
}

test "a count at its limit only refuses a report that would add to it" {
  var learner = seeded([(0, 0), (0, 1 << 56)])
  learner.forget("a")
  before = copy learner
  showing = showing_of(["a", "b"])
  expect learner.record_seen(showing, chosen: none, seen: 2) fails CountIsFull {}
  expect learner == before and tallies(learner) == "b 0/{1 << 56}"

  learner.record_seen(showing, chosen: none, seen: 1)
  expect tallies(learner) == "b 0/{1 << 56}, a 0/1"
}

test "full counts just below what was seen or chosen don't refuse a report" {
  var learner = seeded([(0, 0), (1 << 56, 1 << 56)])
  learner.record_seen(showing_of(letters[..4]), chosen: none, seen: 1)
  learner.record_seen(showing_of(letters[..4]), chosen: 0, seen: 2)
  expect tallies(learner) == "a 1/1, b {1 << 56}/{1 << 56}"
}
