// Sets up learners and reads their tallies, through the saved form.
import json
import shortlist { Learner, Showing }

pub const letters: List<Text> = ["a", "b", "c", "d"]

// Returns a learner with 1,000 reports, and these picks and passes for a, b and so on.
pub fn seeded(counts: [(Size, Size)]) -> Learner<Text> {
  var saved = Map<Text, Map<Text, Int>>()
  for at, (chosen, passed) in counts {
    saved[letters[at]] = Map.of_pairs([("chosen", chosen), ("passed_over", passed)])
  }

  json.decode<Learner<Text>>(
    `{"size":3,"max_steps":1,"reports":1000,"last_shown":[],"tallies":` + json.encode(saved) + "}"
  )
}

// Lists every tally that would be saved, as picks/passes.
pub fn tallies(learner: Learner<Text>) -> Text {
  saved = json.parse(json.encode(learner)).at("tallies").decode<Map<Text, Map<Text, Int>>>()
  saved.map((item, counts) => "{item} {counts["chosen"]}/{counts["passed_over"]}").join(", ")
}

// To a new learner all items tie, so they keep their order.
pub fn showing_of(items: [Text]) -> Showing<Text> {
  Learner<Text>.new(items.size).show_after(none, items)
}
