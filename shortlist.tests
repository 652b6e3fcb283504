import ./tests/helpers { letters }

test "the first list follows the order of the eligible items" {
  var learner = Learner<Text>.new(3)
  expect learner.show(letters).items == ["a", "b", "c"]
}

test "a list is short if few items are eligible, and repeats none" {
  var learner = Learner<Text>.new(3)
  expect learner.show(["b", "a", "b", "b"]).items == ["b", "a"]
  expect learner.show([]).items == []
}

test "items above the choice were passed over, and those below it weren't seen" {
  var learner = Learner<Text>.new(4)
  learner.record(learner.show(letters), chosen: 1)
  expect learner.tally("a") == Tally { passed_over: 1 }
  expect learner.tally("b") == Tally { chosen: 1 }
  expect learner.tally(each("c", "d", "e")) == Tally {}
  expect learner.optimistic_appeal("c") == learner.optimistic_appeal("never shown")
}

test "if nothing is chosen, the whole list was passed over" {
  var learner = Learner<Text>.new(2)
  learner.record(learner.show(letters), chosen: none)
  expect learner.tally(each("a", "b")) == Tally { passed_over: 1 }
  expect learner.tally("c") == Tally {}
}

test "an item's estimate comes from its own tally, and widens with every report" {
  var learner = Learner<Text>.new(2)
  learner.record(learner.show(letters), chosen: 1)
  for _ in 0..5 { learner.record(learner.show(["f"]), chosen: 0) }
  expect learner.optimistic_appeal("a") == Tally { passed_over: 1 }.optimistic_appeal(reports: 6)
}

test "late feedback applies to the list that was shown" {
  var learner = Learner<Text>.new(2)
  early = learner.show(["a", "b"])
  learner.record(learner.show(["a", "b"]), chosen: 1)
  expect learner.show(["a", "b"]).items == ["b", "a"]

  learner.record(early, chosen: 0)
  expect learner.tally("a") == Tally { chosen: 1, passed_over: 1 }
  expect learner.tally("b") == Tally { chosen: 1 }
}

test "a position that wasn't shown is refused, and teaches nothing" {
  var learner = Learner<Text>.new(5)
  showing = learner.show(["a", "b"])
  position = each(-1, 2, 4, Int.min_value(), Int.max_value())
  expect learner.record(showing, position) fails NoSuchPosition { position, size: 2 }
  expect learner.reports == 0 and learner.tally("a") == Tally {}
}

expect "{NoSuchPosition { position: 3, size: 1 }}" == "a list of 1 item has no position 3"

test "an item can be a number or a tuple" {
  var by_id = Learner<Int>.new(1), by_pair = Learner<(Text, Int)>.new(1)
  expect by_id.show([7, 8]).items == [7]
  expect by_pair.show([("page", 7)]).items == [("page", 7)]
}

fn pin(item: Str, position: Int) -> Pin<Text> { Pin { item, position } }

test "pinned items take their places, and the rest go around them" {
  var learner = Learner<Text>.new(4)
  expect learner.show(letters, [pin("a", 3), pin("f", 1)]).items == ["b", "f", "c", "a"]
}

test "a pinned item stays however often it's passed over" {
  var learner = Learner<Text>.new(2)
  for _ in 0..50 {
    showing = learner.show(letters, [pin("f", 0)])
    expect showing.items[0] == "f"
    learner.record(showing, chosen: 1)
  }

  expect learner.tally("f") == Tally { passed_over: 50 }
}

test "a pin doesn't make its item eligible" {
  var learner = Learner<Text>.new(3)
  expect learner.show(["a", "b"], [pin("z", each(0, 2))]).items == ["a", "b"]
}

test "a pin may be repeated" {
  var learner = Learner<Text>.new(2)
  expect learner.show(letters, [pin("c", 0), pin("c", 0)]).items == ["c", "a"]
}

test "pins that can't be honored are refused" {
  var learner = Learner<Text>.new(3)
  expect learner.show(letters, [pin("a", 3)]) fails :outside_list(3, 3)
  expect learner.show(letters, [pin("z", -1)]) fails :outside_list(-1, 3)
  expect learner.show(letters, [pin("a", 1), pin("b", 1)]) fails :two_items(1)
  expect learner.show(letters, [pin("a", 0), pin("a", 2)]) fails :two_positions(0, 2)
  expect learner.show(["a", "b", "a"], [pin("a", 2)]) fails :too_few_items(2, 2)
}

test "a pin that's wrong in itself is refused even if its item isn't eligible" {
  var learner = Learner<Text>.new(3)
  expect learner.show(["a", "b"], [pin("a", 0), pin("z", 0)]) fails :two_items(0)
  expect learner.show([], [pin("b", 0)]).items == []
  expect learner.show([], [pin("b", -1)]) fails :outside_list(-1, 3)
}

test "a list moves one step at a time, unless more are allowed" {
  var learner = Learner<Text>.new(3), hasty = Learner<Text>.new(3, max_steps: 99)
  learner.record(learner.show(letters), chosen: 2)
  hasty.record(hasty.show(letters), chosen: 2)
  expect learner.show(letters).items == ["a", "c", "b"]
  expect learner.show(letters).items == ["c", "a", "b"]
  expect learner.show(letters).items == ["c", "a", "d"]
  expect hasty.show(letters).items == ["c", "d", "e"]
}

test "a list stays as it is until there's something to learn from" {
  var learner = Learner<Text>.new(3)
  first = learner.show(letters)
  expect learner.show(letters.reversed()) == first
}

test "items that tie keep their order, even if they leave and come back within a showing" {
  var learner = Learner<Text>.new(4, max_steps: 99)
  _ = learner.show(["a", "b", "c", "d"])
  for item, passes in Map.of_pairs([("a", 40), ("b", 30), ("c", 15), ("d", 15)]) {
    for _ in 0..passes {
      learner.record(learner.show_after(none, [item]), chosen: none)
    }
  }

  expect learner.show(letters).items == ["e", "f", "c", "d"]
}

test "a refused call doesn't disturb the next list" {
  var learner = Learner<Text>.new(2)
  first = learner.show(["c", "d"])
  expect learner.show(["a"], [pin("a", 1)]) fails :too_few_items(1, 1)
  expect learner.show(letters) == first
}

test "people who share a learner each keep a familiar list, and learn from each other" {
  var learner = Learner<Text>.new(3)
  ann = learner.show_after(none, letters)
  var bob = learner.show_after(none, letters)
  for _ in 0..10 {
    learner.record(bob, bob.items.find("e"))
    bob = learner.show_after(bob, letters)
  }

  expect bob.items[0] == "e"
  expect learner.show_after(ann, letters).items == ["a", "b", "e"]

  learner.record(ann, chosen: 0)
  expect learner.tally("a").chosen == 1
}

// Returns a learner that has just shown a, b, c and d, and would rather have them the other way
// round.
fn shown_backward() -> Learner<Text> {
  var learner = Learner<Text>.new(4)
  showing = learner.show(["a", "b", "c", "d"])
  for chosen in [1, 2, 2, 3, 3, 3] { learner.record(showing, chosen) }
  learner
}

test "a new pin doesn't free the other items to move" {
  var learner = shown_backward()
  expect learner.show(letters, [pin("f", 0)]).items == ["f", "b", "d", "c"]
}

test "a shorter list doesn't free its items to move" {
  var learner = shown_backward()
  expect learner.show(["a", "b", "d"]).items == ["a", "d", "b"]
}

test "a person's first list is in the best order, whatever was last shown" {
  expect shown_backward().show_after(none, ["a", "b", "c", "d"]).items == ["d", "c", "b", "a"]
}

test "a person's first list doesn't become the learner's last one" {
  var learner = Learner<Text>.new(3)
  learner.record(learner.show(["a", "b", "c"]), chosen: 2)
  expect learner.show_after(none, ["a", "b", "c"]).items == ["c", "a", "b"]
  expect learner.show(["a", "b", "c"]).items == ["a", "c", "b"]
}

test "the list after an empty one is in the best order, even with no steps" {
  var learner = Learner<Text>.new(2, max_steps: 0)
  learner.record(learner.show(["a", "b"]), chosen: 1)
  expect learner.show(["a", "b"]).items == ["a", "b"]
  expect learner.show([]).items == []
  expect learner.show(["a", "b"]).items == ["b", "a"]
}

test "a forgotten item starts afresh" {
  var learner = Learner<Text>.new(2)
  learner.record(learner.show(letters), chosen: 1)
  learner.forget("a")
  expect learner.tally("a") == Tally {} and learner.tally("b") == Tally { chosen: 1 }
}

test "a forgotten item gets a new tally if an earlier showing of it is then reported" {
  var learner = Learner<Text>.new(2)
  first = learner.show(["a", "b"])
  second = learner.show(["a", "b"])
  learner.record(first, chosen: 0)
  learner.forget("a")
  learner.record(second, chosen: 1)
  expect learner.tally("a") == Tally { passed_over: 1 }
  expect learner.tally("b") == Tally { chosen: 1 }
}

// The proofs rule out a panic, but not a call that takes too long or fills the memory.
test "the largest size and number of steps cost no more than the items do" {
  var learner = Learner<Text>.new(size: 1 << 56, max_steps: 1 << 56)
  learner.record(learner.show(["a", "b", "c"]), chosen: 2)
  expect learner.show(["a", "b", "c"]).items == ["c", "a", "b"]
}

test "the README's example" {
  var learner = Learner<Text>.new(size: 3)
  eligible: List<Text> = ["Billing", "Shipping", "Returns", "Contact us"]
  pins = [pin("Contact us", 2)]
  showing = learner.show(eligible, pins)
  expect showing.items == ["Billing", "Shipping", "Contact us"]

  learner.record(showing, chosen: 1)
  expect learner.show(eligible, pins).items == ["Shipping", "Billing", "Contact us"]
}
