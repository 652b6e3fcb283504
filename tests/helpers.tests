// Sets up learners and showings for the tests, and reads their tallies.
import bytes { Bytes }
import json { Json }
import shortlist { Learner, Showing }

pub const letters: List<Text> = ["a", "b", "c", "d", "e", "f"]

// Returns a showing of exactly these items. To a new learner they all tie, so they keep their
// order.
pub fn showing_of<Item: Key + Owned + Copy>(items: [Item]) -> Showing<Item> {
  Learner<Item>.new(items.size).show_after(none, items)
}

// This is saved as a learner is, but has none of its rules, and takes any record in place of a
// tally. So a test can load a learner in any state, or try to load a damaged one.
pub data Saved<Counts> {
  size: Int = 3,
  max_steps: Int = 1,
  memory: Int? = none,
  reports: Int = 1000,
  tallies: Map<Text, Counts> = Map(),
  last_shown: List<Text> = [],
  clock: Int = 0,
  last_passed: Map<Text, Int> = Map(),
}

pub Saved<Counts: Json> is Json
pub Saved<Counts: Bytes<For>> is Bytes

pub data BothCounts { chosen: Int, passed_over: Int }

// Returns the learner that loads from this as JSON, or none if it's refused.
pub fn Saved.try_load<Counts: Json>(self) -> Learner<Text>? {
  json.try_decode<Learner<Text>>(json.encode(self))
}

pub fn Saved.load<Counts: Json>(self) -> Learner<Text> {
  @try_load() else panic("the test's learner isn't damaged")
}

// Returns a learner with 1,000 reports, and these picks and passes for a, b and so on.
pub fn seeded(counts: [(Size, Size)]) -> Learner<Text> {
  var saved = Saved<BothCounts> {}
  for at, (chosen, passed_over) in counts {
    saved.tallies[letters[at]] = BothCounts { chosen, passed_over }
  }

  saved.load()
}

// Lists every tally that would be saved, as picks/passes.
pub fn tallies(learner: Learner<Text>) -> Text {
  saved = json.decode<Saved<BothCounts>>(json.encode(learner))
  saved.tallies.map((item, counts) => "{item} {counts.chosen}/{counts.passed_over}").join(", ")
}
