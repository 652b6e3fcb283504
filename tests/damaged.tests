// Checks that a tally loads just when it has both counts, wherever and however it was saved.
import bytes { Bytes }
import json { Json }
import shortlist { Learner, Tally }
import ./helpers { BothCounts, Saved }

data NoPicks { passed_over: Size }
data NoPasses { chosen: Size }
data Misspelled { chosen: Size, passedover: Size }
data Nulls { chosen: Size?, passed_over: Size? }
data Empty {}

// A user may also save a tally in a type of their own.
data Snapshot<Counts> { counts: Counts }

Snapshot<Counts: Json> is Json
Snapshot<Counts: Bytes<For>> is Bytes

// Saves the counts in each way that a tally can be saved, and returns what loads as one.
fn loaded<Counts: Json + Bytes<bytes.Anywhere> + Copy + Owned>(
  counts: Counts,
  memory: Int?,
) -> List<Tally?> {
  var tallies = Map<Text, Counts>()
  tallies["a"] = counts
  learner = Saved { size: 2, memory, reports: 0, tallies }
  snapshot = Snapshot { counts }
  [
    learner.try_load()?.tally("a"),
    bytes.try_decode<Learner<Text>>(bytes.encode(learner))?.tally("a"),
    json.try_decode<Snapshot<Tally>>(json.encode(snapshot))?.counts,
    bytes.try_decode<Snapshot<Tally>>(bytes.encode(snapshot))?.counts,
  ]
}

test "a tally loads if and only if it has both counts" (chosen: u32, passed_over: u32) {
  memory: Int? = each(none, 1 << 33)
  whole = Tally { chosen, passed_over }
  expect loaded(BothCounts { chosen, passed_over }, memory) == [whole, whole, whole, whole]

  nothing: List<Tally?> = [none, none, none, none]
  expect loaded(NoPicks { passed_over }, memory) == nothing
  expect loaded(NoPasses { chosen }, memory) == nothing
  expect loaded(Misspelled { chosen, passedover: passed_over }, memory) == nothing
  expect loaded(Nulls { chosen, passed_over: none }, memory) == nothing
  expect loaded(Nulls { chosen: none, passed_over }, memory) == nothing
  expect loaded(Empty {}, memory) == nothing
}
