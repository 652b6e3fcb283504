import codec
import ./tests/helpers { letters }

test "the first list follows the order of the eligible items" {
  var learner = Learner<Text>.new(3)
  expect learner.show(letters).items == ["a", "b", "c"]
}

test "a list is short if few items are eligible, and repeats none" {
  var learner = Learner<Text>.new(3)
  expect learner.show(["b", "a", "b", "b"]).items == ["b", "a"]
  expect learner.show([]).items == []
}

test "items above the choice were passed over, and those below it weren't seen" {
  var learner = Learner<Text>.new(4)
  learner.record(learner.show(letters), chosen: 1)
  expect learner.tally("a") == Tally { passed_over: 1 }
  expect learner.tally("b") == Tally { chosen: 1 }
  expect learner.tally(each("c", "d", "e")) == Tally {}
  expect learner.optimistic_appeal("c") == learner.optimistic_appeal("never shown")
}

test "if nothing is chosen, the whole list was passed over" {
  var learner = Learner<Text>.new(2)
  learner.record(learner.show(letters), chosen: none)
  expect learner.tally(each("a", "b")) == Tally { passed_over: 1 }
  expect learner.tally("c") == Tally {}
}

test "an item's estimate comes from its own tally, and widens with every report" {
  var learner = Learner<Text>.new(2)
  learner.record(learner.show(letters), chosen: 1)
  for _ in 0..5 { learner.record(learner.show(["f"]), chosen: 0) }
  expect learner.optimistic_appeal("a") == Tally { passed_over: 1 }.optimistic_appeal(reports: 6)
}

test "late feedback applies to the list that was shown" {
  var learner = Learner<Text>.new(2)
  early = learner.show(["a", "b"])
  learner.record(learner.show(["a", "b"]), chosen: 1)
  expect learner.show(["a", "b"]).items == ["b", "a"]

  learner.record(early, chosen: 0)
  expect learner.tally("a") == Tally { chosen: 1, passed_over: 1 }
  expect learner.tally("b") == Tally { chosen: 1 }
}

test "a position that wasn't shown is refused, and teaches nothing" {
  var learner = Learner<Text>.new(5)
  showing = learner.show(["a", "b"])
  position = each(-1, 2, 4, Int.min_value(), Int.max_value())
  expect learner.record(showing, position) fails NoSuchPosition { position, size: 2 }
  expect learner.reports == 0 and learner.tally("a") == Tally {}
}

expect "{NoSuchPosition { position: 3, size: 1 }}" == "a list of 1 item has no position 3"

test "an item can be a number or a tuple" {
  var by_id = Learner<Int>.new(1), by_pair = Learner<(Text, Int)>.new(1)
  expect by_id.show([7, 8]).items == [7]
  expect by_pair.show([("page", 7)]).items == [("page", 7)]
}

fn pin(item: Str, position: Int) -> Pin<Text> { Pin { item, position } }

test "pinned items take their places, and the rest go around them" {
  var learner = Learner<Text>.new(4)
  expect learner.show(letters, [pin("a", 3), pin("f", 1)]).items == ["b", "f", "c", "a"]
}

test "a pinned item stays however often it's passed over" {
  var learner = Learner<Text>.new(2)
  for _ in 0..50 {
    showing = learner.show(letters, [pin("f", 0)])
    expect showing.items[0] == "f"
    learner.record(showing, chosen: 1)
  }

  expect learner.tally("f") == Tally { passed_over: 50 }
}

test "a pin doesn't make its item eligible" {
  var learner = Learner<Text>.new(3)
  expect learner.show(["a", "b"], [pin("z", each(0, 2))]).items == ["a", "b"]
}

test "a pin may be repeated" {
  var learner = Learner<Text>.new(2)
  expect learner.show(letters, [pin("c", 0), pin("c", 0)]).items == ["c", "a"]
}

test "pins that can't be honored are refused" {
  var learner = Learner<Text>.new(3)
  expect learner.show(letters, [pin("a", 3)]) fails :outside_list(3, 3)
  expect learner.show(letters, [pin("z", -1)]) fails :outside_list(-1, 3)
  expect learner.show(letters, [pin("a", 1), pin("b", 1)]) fails :two_items(1)
  expect learner.show(letters, [pin("a", 0), pin("a", 2)]) fails :two_positions(0, 2)
  expect learner.show(["a", "b", "a"], [pin("a", 2)]) fails :too_few_items(2, 2)
}

test "a pin that's wrong in itself is refused even if its item isn't eligible" {
  var learner = Learner<Text>.new(3)
  expect learner.show(["a", "b"], [pin("a", 0), pin("z", 0)]) fails :two_items(0)
  expect learner.show([], [pin("b", 0)]).items == []
  expect learner.show([], [pin("b", -1)]) fails :outside_list(-1, 3)
}

test "a list moves one step at a time, unless more are allowed" {
  var learner = Learner<Text>.new(3), hasty = Learner<Text>.new(3, max_steps: 99)
  learner.record(learner.show(letters), chosen: 2)
  hasty.record(hasty.show(letters), chosen: 2)
  expect learner.show(letters).items == ["a", "c", "b"]
  expect learner.show(letters).items == ["c", "a", "b"]
  expect learner.show(letters).items == ["c", "a", "d"]
  expect hasty.show(letters).items == ["c", "d", "e"]
}

test "a list stays as it is until there's something to learn from" {
  var learner = Learner<Text>.new(3)
  first = learner.show(letters)
  expect learner.show(letters.reversed()) == first
}

test "items that tie keep their order, even if they leave and come back within a showing" {
  var learner = Learner<Text>.new(4, max_steps: 99)
  _ = learner.show(["a", "b", "c", "d"])
  for item, passes in Map.of_pairs([("a", 40), ("b", 30), ("c", 15), ("d", 15)]) {
    for _ in 0..passes {
      learner.record(learner.show_after(none, [item]), chosen: none)
    }
  }

  expect learner.show(letters).items == ["e", "f", "c", "d"]
}

test "a refused call doesn't disturb the next list" {
  var learner = Learner<Text>.new(2)
  first = learner.show(["c", "d"])
  expect learner.show(["a"], [pin("a", 1)]) fails :too_few_items(1, 1)
  expect learner.show(letters) == first
}

test "people who share a learner each keep a familiar list, and learn from each other" {
  var learner = Learner<Text>.new(3)
  ann = learner.show_after(none, letters)
  var bob = learner.show_after(none, letters)
  for _ in 0..10 {
    learner.record(bob, bob.items.find("e"))
    bob = learner.show_after(bob, letters)
  }

  expect bob.items[0] == "e"
  expect learner.show_after(ann, letters).items == ["a", "b", "e"]

  learner.record(ann, chosen: 0)
  expect learner.tally("a").chosen == 1
}

// Returns a learner that has just shown a, b, c and d, and would rather have them the other way
// round.
fn shown_backward() -> Learner<Text> {
  var learner = Learner<Text>.new(4)
  showing = learner.show(["a", "b", "c", "d"])
  for chosen in [1, 2, 2, 3, 3, 3] { learner.record(showing, chosen) }
  learner
}

test "a new pin doesn't free the other items to move" {
  var learner = shown_backward()
  expect learner.show(letters, [pin("f", 0)]).items == ["f", "b", "d", "c"]
}

test "a shorter list doesn't free its items to move" {
  var learner = shown_backward()
  expect learner.show(["a", "b", "d"]).items == ["a", "d", "b"]
}

test "a person's first list is in the best order, whatever was last shown" {
  expect shown_backward().show_after(none, ["a", "b", "c", "d"]).items == ["d", "c", "b", "a"]
}

test "a person's first list doesn't become the learner's last one" {
  var learner = Learner<Text>.new(3)
  learner.record(learner.show(["a", "b", "c"]), chosen: 2)
  expect learner.show_after(none, ["a", "b", "c"]).items == ["c", "a", "b"]
  expect learner.show(["a", "b", "c"]).items == ["a", "c", "b"]
}

test "the list after an empty one is in the best order, even with no steps" {
  var learner = Learner<Text>.new(2, max_steps: 0)
  learner.record(learner.show(["a", "b"]), chosen: 1)
  expect learner.show(["a", "b"]).items == ["a", "b"]
  expect learner.show([]).items == []
  expect learner.show(["a", "b"]).items == ["b", "a"]
}

test "a forgotten item starts afresh" {
  var learner = Learner<Text>.new(2)
  learner.record(learner.show(letters), chosen: 1)
  learner.forget("a")
  expect learner.tally("a") == Tally {} and learner.tally("b") == Tally { chosen: 1 }
}

test "a forgotten item gets a new tally if an earlier showing of it is then reported" {
  var learner = Learner<Text>.new(2)
  first = learner.show(["a", "b"])
  second = learner.show(["a", "b"])
  learner.record(first, chosen: 0)
  learner.forget("a")
  learner.record(second, chosen: 1)
  expect learner.tally("a") == Tally { passed_over: 1 }
  expect learner.tally("b") == Tally { chosen: 1 }
}

test "a forgotten item is only in the saved last list, until a list is shown without it" {
  var learner = Learner<Text>.new(2)
  learner.set_memory(each(none, 200))
  learner.record(learner.show(["private", "b"]), chosen: none)
  learner.forget("private")
  expect json.encode(learner).contains(`"last_shown":["private","b"]`)
  expect json.encode(learner).count("private") == 1

  _ = learner.show(["b"])
  expect not json.encode(learner).contains("private")
  expect not bytes.encode(learner).contains("private")
}

test "a learner and a showing carry on after being saved" {
  var learner = Learner<Text>.new(3)
  learner.record(learner.show(letters), chosen: 2)
  showing = learner.show(letters)

  var restored = json.decode<Learner<Text>>(json.encode(learner))
  expect restored == learner
  expect bytes.try_decode<Learner<Text>>(bytes.encode(learner)) == learner

  restored.record(json.decode<Showing<Text>>(json.encode(showing)), chosen: 1)
  learner.record(showing, chosen: 1)
  expect restored.show(letters) == learner.show(letters)
}

// Users have files in this form, so it must stay readable.
const saved = `{"size":2,"max_steps":1,"reports":1,"tallies":{"a":{"chosen":0,"passed_over":1},`
  + `"b":{"chosen":1,"passed_over":0}},"last_shown":["a","b"]}`

test "the saved form doesn't change" {
  var learner = Learner<Text>.new(2)
  learner.record(learner.show(letters), chosen: 1)
  expect json.encode(learner) == saved
  expect codec.hex(bytes.encode(learner))
    == "88f91a07284775149e21c55ccffbd2fcfa006241614162e0644161822c4be88100014162822c4be881010001600102"

  // These were its forms before waits were timed, and before learners had a memory.
  expect from_hex(
    "8607284775149e21c5fbd2fcfa6241614162e0644161822c4be88100014162822c4be8810100010102"
  ) == learner
  expect from_hex("850728149e21c5fbd2fcfa6241614162644161822c4be88100014162822c4be8810100010102")
    == learner
}

fn from_hex(hex: Str) -> Learner<Text>? {
  bytes.try_decode<Learner<Text>>(codec.from_hex(hex) else panic("the test's text is hex"))
}

const without_memory = `{"size":3,"max_steps":1,"reports":10,`
  + `"tallies":{"a":{"chosen":3,"passed_over":7}},"last_shown":["a"]}`

fn json_with_memory(memory: Int) -> Text {
  without_memory.replace(`"reports"`, "\"memory\":{memory},\"reports\"")
}

// This is the form from before waits were timed. The memory has to be under 24, to take one byte.
fn hex_with_memory(memory: Int) -> Text {
  "8607284775149e21c5fbd2fcfa614161{memory.hex(2)}624161822c4be8810307010a03"
}

test "a learner that was saved before there were memories loads with none, and can save one" {
  var learner = json.decode<Learner<Text>>(without_memory)
  expect learner.memory is none
  expect from_hex("850728149e21c5fbd2fcfa614161624161822c4be8810307010a03") == learner

  learner.set_memory(10)
  expect learner.memory == 10 and learner.tally("a") == Tally { chosen: 3, passed_over: 7 }
  expect json.encode(learner) == json_with_memory(10)
  expect codec.hex(bytes.encode(learner))
    == "88f91a07284775149e21c55ccffbd2fcfa006141610a624161822c4be881030701600a03"
  expect json.decode<Learner<Text>>(json_with_memory(10)) == learner
  expect from_hex(hex_with_memory(10)) == learner
}

const with_waits = `{"size":1,"max_steps":1,"memory":10,"reports":3,`
  + `"tallies":{"a":{"chosen":2,"passed_over":1}},"last_shown":["a"],"clock":3,"last_passed":{"a":2}}`

test "waits are saved while there's a memory" {
  var learner = Learner<Text>.new(1)
  learner.set_memory(10)
  choices: List<Int?> = [0, none, 0]
  for chosen in choices { learner.record(learner.show(["a"]), chosen) }
  expect json.encode(learner) == with_waits
  expect json.decode<Learner<Text>>(with_waits) == learner

  learner.set_memory(none)
  expect json.encode(learner).ends_with(`"last_shown":["a"]}`)
}

test "saved data is refused if a wait starts in the future, or before the first report" {
  expect json.try_decode<Learner<Text>>(with_waits.replace(`"a":2`, `"a":4`)) is none
  expect json.try_decode<Learner<Text>>(with_waits.replace(`"clock":3`, `"clock":4`)) is none
}

test "a learner that was saved with a memory and no waits starts with the estimates that it had" {
  learner = json.decode<Learner<Text>>(json_with_memory(10))
  expect learner.optimistic_appeal("a") == learner.tally("a").optimistic_appeal(reports: 10)
}

test "saved data is refused if a tally is over its memory" {
  memory = each(9, 0)
  expect json.try_decode<Learner<Text>>(json_with_memory(memory)) is none
  expect from_hex(hex_with_memory(memory)) is none
}

test "a saved memory that's out of range is refused, even with no tallies" {
  var learner = Learner<Text>.new(3)
  learner.set_memory(10)
  memory = each(0, -1, (1 << 56) + 1)
  expect json.try_decode<Learner<Text>>(json.encode(learner).replace("10", "{memory}")) is none
  expect from_hex(codec.hex(bytes.encode(learner)).replace("600a", "6000")) is none
}

test "damaged data is refused" {
  expect json.try_decode<Showing<Text>>(`["a","b","a"]`) is none
  expect json.try_decode<Learner<Text>>(saved.replace(`"chosen":1`, `"chosen":-1`)) is none
  expect json.try_decode<Learner<Text>>(saved.replace(`["a","b"]`, `["a","a"]`)) is none

  distinct: List<Text> = ["a", "b"]
  repeated: List<Text> = ["a", "b", "a"]
  expect bytes.try_decode<Showing<Text>>(bytes.encode(distinct))?.items == distinct
  expect bytes.try_decode<Showing<Text>>(bytes.encode(repeated)) is none
}

fn json_with_tally(tally: Str, memory: Str) -> Text {
  `{"size":2,"max_steps":1,`
    + memory
    + `"reports":91,"tallies":{"a":`
    + tally
    + `},"last_shown":[]}`
}

test "a saved tally is refused unless it has both of its counts" {
  memory = each("", `"memory":200,`)
  whole = json_with_tally(`{"chosen":1,"passed_over":90}`, memory)
  expect json.decode<Learner<Text>>(whole).tally("a") == Tally { chosen: 1, passed_over: 90 }

  damaged = each(`{"chosen":1,"passedOver":90}`, `{"chosen":1}`, `{"passed_over":90}`, `{}`)
  expect json.try_decode<Learner<Text>>(json_with_tally(damaged, memory)) is none
}

// The proofs rule out a panic, but not a call that takes too long or fills the memory.
test "the largest size and number of steps cost no more than the items do" {
  var learner = Learner<Text>.new(size: 1 << 56, max_steps: 1 << 56)
  learner.record(learner.show(["a", "b", "c"]), chosen: 2)
  expect learner.show(["a", "b", "c"]).items == ["c", "a", "b"]
}

// The saved learner above, with another count in place of a 1.
fn saved_with(field: Str, count: Int) -> Learner<Text> {
  json.decode<Learner<Text>>(saved.replace("\"{field}\":1", "\"{field}\":{count}"))
}

test "a report that would overflow a saved count is refused, and changes nothing" {
  var learner = saved_with(each("reports", "chosen", "passed_over"), 72_057_594_037_927_935)
  both = json.decode<Showing<Text>>(`["a","b"]`)
  learner.record(both, chosen: 1)

  var full = json.decode<Learner<Text>>(json.encode(learner))
  expect full.record(both, chosen: 1) fails CountIsFull {}
  expect full == learner
  expect full.show(["a"]).items == ["a"]
}

test "a memory makes no room in the number of reports, and that refusal halves nothing" {
  var learner = saved_with("reports", 1 << 56)
  learner.set_memory(1)
  before = copy learner
  expect learner.record(json.decode<Showing<Text>>(`["b","a"]`), chosen: 1) fails CountIsFull {}
  expect learner == before
}

test "a full count doesn't stop a report that leaves it alone" {
  var learner = saved_with("passed_over", 72_057_594_037_927_936)
  learner.record(json.decode<Showing<Text>>(`["b","a"]`), chosen: each(0, 1))
  expect learner.reports == 2
}

expect "{CountIsFull {}}" == "the learner has a count that's too large to add to"

test "the README's example" {
  var learner = Learner<Text>.new(size: 3)
  eligible: List<Text> = ["Billing", "Shipping", "Returns", "Contact us"]
  pins = [pin("Contact us", 2)]
  showing = learner.show(eligible, pins)
  expect showing.items == ["Billing", "Shipping", "Contact us"]

  learner.record(showing, chosen: 1)
  expect learner.show(eligible, pins).items == ["Shipping", "Billing", "Contact us"]
}
