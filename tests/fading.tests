// Checks how old feedback fades, through the public calls.
import json
import shortlist { Learner, Tally }

const letters: List<Text> = ["a", "b", "c", "d"]

// Returns a learner with 1,000 reports, and these picks and passes for a, b and so on.
fn seeded(counts: [(Size, Size)]) -> Learner<Text> {
  var saved = Map<Text, Map<Text, Int>>()
  for at, (chosen, passed) in counts {
    saved[letters[at]] = Map.of_pairs([("chosen", chosen), ("passed_over", passed)])
  }

  json.decode<Learner<Text>>(
    `{"size":3,"max_steps":1,"reports":1000,"last_shown":[],"tallies":` + json.encode(saved) + "}"
  )
}

// Lists every tally that would be saved, as picks/passes.
fn tallies(learner: Learner<Text>) -> Text {
  saved = json.parse(json.encode(learner)).at("tallies").decode<Map<Text, Map<Text, Int>>>()
  saved.map((item, counts) => "{item} {counts["chosen"]}/{counts["passed_over"]}").join(", ")
}

test "each fade halves every tally, and drops those that are left with nothing" {
  var learner = seeded([(5, 3), (1, 1), (1, 0), (0, 1)])
  for expected in ["a 3/1, b 1/0", "a 2/0", "a 1/0", "", ""] {
    learner.fade()
    expect tallies(learner) == expected and learner.reports == 1000
  }
}

test "a fade drops a tally that was loaded empty" {
  var learner = seeded([(0, 0), (2, 2)])
  learner.fade()
  expect tallies(learner) == "b 1/1"
}

test "after a fade, an item that was written off climbs the list a step at a time" {
  var learner = seeded([(8, 2), (7, 2), (6, 2), (0, 1)])
  expect learner.show(letters).items == ["a", "b", "c"]

  learner.fade()
  expect tallies(learner) == "a 4/1, b 4/1, c 3/1" and learner.optimistic_appeal("d") == 1.0
  expect learner.show(letters).items == ["a", "b", "d"]
  expect learner.show(letters).items == ["a", "d", "b"]
  expect learner.show(letters).items == ["d", "a", "b"]
}
