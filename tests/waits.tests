// Checks what starts, keeps and ends an item's wait, by the estimates that it gives.
import shortlist { Learner }
import ./helpers { showing_of, tallies }

// Returns a learner with a memory of 10, in which a has four passes and has then waited 100
// reports.
fn after_a_long_wait() -> Learner<Text> {
  var learner = Learner<Text>.new(1)
  learner.set_memory(10)
  showing = showing_of(["a"])
  for _ in 0..4 { learner.record(showing, chosen: none) }
  for _ in 0..100 { learner.record_seen(showing, chosen: none, seen: 0) }
  learner
}

fn standing(learner: Learner<Text>) -> Text {
  "{tallies(learner)} at {learner.optimistic_appeal("a").to_fixed(4)}"
}

test "changing the memory keeps a wait, and removing it drops the wait for good" {
  var learner = after_a_long_wait()
  expect standing(learner) == "a 0/4 at 0.6999"

  changes: List<(Int?, Str)> = [(20, "0.6362"), (none, "0.5383"), (10, "0.5383")]
  for (memory, estimate) in changes {
    learner.set_memory(memory)
    expect standing(learner) == "a 0/4 at {estimate}"
  }
}

test "a fade keeps a wait, and a pass ends it" {
  var learner = after_a_long_wait()
  learner.fade()
  expect standing(learner) == "a 0/2 at 0.8234"

  learner.record(showing_of(["a"]), chosen: none)
  expect standing(learner) == "a 0/3 at 0.6090"
}

test "a pick doesn't end a wait" {
  var learner = after_a_long_wait()
  learner.record(showing_of(["a"]), chosen: 0)
  expect standing(learner) == "a 1/4 at 0.7736"
}
