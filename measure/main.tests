// Returns the longest that the old favorite stays on top, over a few runs.
fn longest_stale(policy: Policy) -> Int {
  var longest = 0
  for seed in 0..3 {
    var panel = policy.panel(seed)
    _ = panel.serve(visits_before)
    panel.swap_best_and_worst()
    longest = max(longest, panel.serve(1000).count(list => list[0] == best))
  }

  longest
}

test "a memory soon takes a stale favorite off the top" {
  expect longest_stale(Policy { memory: 200 }) < 100
  expect longest_stale(Policy {}) > 300
}

test "the suggested memory costs few picks and few changes, and still reacts quickly" {
  set_time_limit(120s)
  outcomes = List.filled_by(20, seed => Policy { memory: 200 }.run(seed))
  expect mean(outcomes, run => run.share_picked) >= 0.83
  expect mean(outcomes, run => run.share_changed) <= 0.15
  expect mean(outcomes, run => F64(run.time_to_drop)) <= 20.0
}

test "fading finds an item that has become good while it was off the list" {
  expect Policy { fade_every: 1000 }.run(seed: each(0..3)).time_to_find < 3000
}
