// Checks what's saved, that earlier versions' forms still load, and that damaged data doesn't.
import bytes { Bytes }
import codec
import json { Json }
import shortlist { CountIsFull, Learner, Showing, Tally }
import ./helpers { BothCounts, Saved, letters, showing_of }

test "a learner and a showing carry on after being saved" {
  var learner = Learner<Text>.new(3)
  learner.record(learner.show(letters), chosen: 2)
  showing = learner.show(letters)

  var restored = json.decode<Learner<Text>>(json.encode(learner))
  expect restored == learner
  expect bytes.try_decode<Learner<Text>>(bytes.encode(learner)) == learner

  restored.record(json.decode<Showing<Text>>(json.encode(showing)), chosen: 1)
  learner.record(showing, chosen: 1)
  expect restored.show(letters) == learner.show(letters)
}

// Users have files in this form, so it must stay readable.
const saved = `{"size":2,"max_steps":1,"reports":1,"tallies":{"a":{"chosen":0,"passed_over":1},`
  + `"b":{"chosen":1,"passed_over":0}},"last_shown":["a","b"]}`

test "the saved form doesn't change" {
  var learner = Learner<Text>.new(2)
  learner.record(learner.show(letters), chosen: 1)
  expect json.encode(learner) == saved
  expect codec.hex(bytes.encode(learner))
    == "88f91a07284775149e21c55ccffbd2fcfa006241614162e0644161822c4be88100014162822c4be881010001600102"

  // These were its forms before waits were timed, and before learners had a memory.
  expect from_hex(
    "8607284775149e21c5fbd2fcfa6241614162e0644161822c4be88100014162822c4be8810100010102"
  ) == learner
  expect from_hex("850728149e21c5fbd2fcfa6241614162644161822c4be88100014162822c4be8810100010102")
    == learner
}

fn from_hex(hex: Str) -> Learner<Text>? {
  bytes.try_decode<Learner<Text>>(codec.from_hex(hex) else panic("the test's text is hex"))
}

// This is the form from before learners had a memory.
const without_memory = `{"size":3,"max_steps":1,"reports":10,`
  + `"tallies":{"a":{"chosen":3,"passed_over":7}},"last_shown":["a"]}`

// This is the form from before waits were timed.
const without_waits = `{"size":3,"max_steps":1,"memory":10,"reports":10,`
  + `"tallies":{"a":{"chosen":3,"passed_over":7}},"last_shown":["a"]}`

// The same, as bytes. The memory has to be under 24, to take one byte.
fn hex_with_memory(memory: Int) -> Text {
  "8607284775149e21c5fbd2fcfa614161{memory.hex(2)}624161822c4be8810307010a03"
}

test "a learner that was saved before there were memories loads with none, and can save one" {
  var learner = json.decode<Learner<Text>>(without_memory)
  expect learner.memory is none
  expect from_hex("850728149e21c5fbd2fcfa614161624161822c4be8810307010a03") == learner

  learner.set_memory(10)
  expect learner.memory == 10 and learner.tally("a") == Tally { chosen: 3, passed_over: 7 }
  expect json.encode(learner) == without_waits
  expect codec.hex(bytes.encode(learner))
    == "88f91a07284775149e21c55ccffbd2fcfa006141610a624161822c4be881030701600a03"
  expect json.decode<Learner<Text>>(without_waits) == learner
  expect from_hex(hex_with_memory(10)) == learner
}

const with_waits = `{"size":1,"max_steps":1,"memory":10,"reports":3,`
  + `"tallies":{"a":{"chosen":2,"passed_over":1}},"last_shown":["a"],"clock":3,"last_passed":{"a":2}}`

test "waits are saved while there's a memory" {
  var learner = Learner<Text>.new(1)
  learner.set_memory(10)
  choices: List<Int?> = [0, none, 0]
  for chosen in choices { learner.record(learner.show(["a"]), chosen) }
  expect json.encode(learner) == with_waits
  expect json.decode<Learner<Text>>(with_waits) == learner

  learner.set_memory(none)
  expect json.encode(learner).ends_with(`"last_shown":["a"]}`)
}

test "a learner that was saved with a memory and no waits starts with the estimates that it had" {
  learner = json.decode<Learner<Text>>(without_waits)
  expect learner.optimistic_appeal("a") == learner.tally("a").optimistic_appeal(reports: 10)
}

// Returns one of the forms above as a record, for a test to damage.
fn fields_of(form: Str) -> Saved<BothCounts> { json.decode<Saved<BothCounts>>(form) }

test "saved data is refused if a wait starts in the future, or before the first report" {
  whole = fields_of(with_waits)
  expect whole.try_load() is not none
  expect Saved { ..whole, last_passed: Map.of_pairs([("a", 4)]) }.try_load() is none
  expect Saved { ..whole, clock: 4 }.try_load() is none
}

test "saved data is refused if a tally is over its memory" {
  memory = each(9, 0)
  expect fields_of(without_waits).try_load() is not none
  expect Saved { ..fields_of(without_waits), memory }.try_load() is none
  expect from_hex(hex_with_memory(memory)) is none
}

test "a saved memory that's out of range is refused, even with no tallies" {
  memory = each(10, 0, -1, (1 << 56) + 1)
  empty = Saved<BothCounts> { memory, reports: 0 }
  expect (empty.try_load() is not none) == (memory == 10)
  expect bytes.try_decode<Learner<Text>>(bytes.encode(empty)) == empty.try_load()
}

test "a negative count or a repeated item is refused" {
  var negative = fields_of(saved)
  negative.tallies["b"].chosen = -1
  expect negative.try_load() is none
  expect Saved { ..fields_of(saved), last_shown: ["a", "a"] }.try_load() is none
  expect json.try_decode<Showing<Text>>(`["a","b","a"]`) is none

  distinct: List<Text> = ["a", "b"]
  repeated: List<Text> = ["a", "b", "a"]
  expect bytes.try_decode<Showing<Text>>(bytes.encode(distinct))?.items == distinct
  expect bytes.try_decode<Showing<Text>>(bytes.encode(repeated)) is none
}

test "a saved tally is refused unless it has both of its counts" {
  var learner = Saved<json.RawJson> { size: 2, memory: each(none, 200), reports: 91 }
  learner.tallies["a"] = json.decode<json.RawJson>(`{"chosen":1,"passed_over":90}`)
  expect learner.load().tally("a") == Tally { chosen: 1, passed_over: 90 }

  damaged = each(`{"chosen":1,"passedOver":90}`, `{"chosen":1}`, `{"passed_over":90}`, `{}`)
  learner.tallies["a"] = json.decode<json.RawJson>(damaged)
  expect learner.try_load() is none
}

data NoPicks { passed_over: Size }
data NoPasses { chosen: Size }
data Misspelled { chosen: Size, passedover: Size }
data Nulls { chosen: Size?, passed_over: Size? }
data Empty {}

// A user may also save a tally in a type of their own.
data Snapshot<Counts> { counts: Counts }

Snapshot<Counts: Json> is Json
Snapshot<Counts: Bytes<For>> is Bytes

// Saves the counts in each way that a tally can be saved, and returns what loads as one.
fn loaded<Counts: Json + Bytes<bytes.Anywhere> + Copy + Owned>(
  counts: Counts,
  memory: Int?,
) -> List<Tally?> {
  var tallies = Map<Text, Counts>()
  tallies["a"] = counts
  learner = Saved { size: 2, memory, reports: 0, tallies }
  snapshot = Snapshot { counts }
  [
    learner.try_load()?.tally("a"),
    bytes.try_decode<Learner<Text>>(bytes.encode(learner))?.tally("a"),
    json.try_decode<Snapshot<Tally>>(json.encode(snapshot))?.counts,
    bytes.try_decode<Snapshot<Tally>>(bytes.encode(snapshot))?.counts,
  ]
}

test "a tally loads if and only if it has both counts" (chosen: u32, passed_over: u32) {
  memory: Int? = each(none, 1 << 33)
  whole = Tally { chosen, passed_over }
  expect loaded(BothCounts { chosen, passed_over }, memory) == [whole, whole, whole, whole]

  nothing: List<Tally?> = [none, none, none, none]
  expect loaded(NoPicks { passed_over }, memory) == nothing
  expect loaded(NoPasses { chosen }, memory) == nothing
  expect loaded(Misspelled { chosen, passedover: passed_over }, memory) == nothing
  expect loaded(Nulls { chosen, passed_over: none }, memory) == nothing
  expect loaded(Nulls { chosen: none, passed_over }, memory) == nothing
  expect loaded(Empty {}, memory) == nothing
}

type Count = reports | passes_of_a | picks_of_b

// Returns the learner in `saved`, with another number in place of one of its counts of 1.
fn with_count(count: Count, number: Int) -> Learner<Text> {
  var fields = fields_of(saved)
  match count {
    :reports => fields.reports = number
    :passes_of_a => fields.tallies["a"].passed_over = number
    :picks_of_b => fields.tallies["b"].chosen = number
  }

  fields.load()
}

test "a report that would overflow a saved count is refused, and changes nothing" {
  var learner = with_count(each(Count.all), (1 << 56) - 1)
  both = showing_of(["a", "b"])
  learner.record(both, chosen: 1)

  var full = json.decode<Learner<Text>>(json.encode(learner))
  expect full.record(both, chosen: 1) fails CountIsFull {}
  expect full == learner
  expect full.show(["a"]).items == ["a"]
}

test "a memory makes no room in the number of reports, and that refusal halves nothing" {
  var learner = with_count(:reports, 1 << 56)
  learner.set_memory(1)
  before = copy learner
  expect learner.record(showing_of(["b", "a"]), chosen: 1) fails CountIsFull {}
  expect learner == before
}

test "a full count doesn't stop a report that leaves it alone" {
  var learner = with_count(:passes_of_a, 1 << 56)
  learner.record(showing_of(["b", "a"]), chosen: each(0, 1))
  expect learner.reports == 2
}

expect "{CountIsFull {}}" == "the learner has a count that's too large to add to"

test "a forgotten item is only in the saved last list, until a list is shown without it" {
  var learner = Learner<Text>.new(2)
  learner.set_memory(each(none, 200))
  learner.record(learner.show(["private", "b"]), chosen: none)
  learner.forget("private")
  expect json.encode(learner).contains(`"last_shown":["private","b"]`)
  expect json.encode(learner).count("private") == 1

  _ = learner.show(["b"])
  expect not json.encode(learner).contains("private")
  expect not bytes.encode(learner).contains("private")
}
