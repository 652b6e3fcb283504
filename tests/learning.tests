// Checks that the learner finds good lists for simulated people who read from the top.
import shortlist { Learner, Pin }
import ../measure/visitors { Visitors, common_appeals }

// The best items come last, where ties don't help.
const appeals: List<F64> = [0.05, 0.02, 0.08, 0.05, 0.1, 0.03, 0.06, 0.04, 0.05, 0.25, 0.4, 0.6]

// Returns the last 1,000 of 5,000 lists. Each is reported `delay` showings after it's shown.
fn late_lists(
  edit learner: Learner<Int>,
  pins: [Pin<Int>],
  delay: Int,
  seed: Int,
) -> List<List<Int>> {
  var visitors = Visitors.new(appeals, seed), showings = List<shortlist.Showing<Int>>()
  for round in 0..5000 {
    showings.push(learner.show(visitors.items, pins))
    if showings.get(round - delay) is some(due) { learner.record(due, visitors.choose(due.items)) }
  }

  showings[4000..].map(showing => showing.items)
}

test "it settles on the best items in the best order, even if feedback is late" {
  var learner = Learner<Int>.new(3, max_steps: each(1, 99))
  lists = late_lists(edit learner, [], delay: each(0, 50), seed: each(0..3))
  expect lists.count(list => list == [11, 10, 9]) > 750
}

test "the best items find their way past a pin" {
  var learner = Learner<Int>.new(3)
  lists = late_lists(edit learner, [Pin { item: 1, position: 1 }], delay: 0, seed: each(0..3))
  expect lists.count(list => list == [11, 1, 10]) > 750
}

// Only a quarter of people reach the third place, so item 9 is chosen in about 6% of showings.
test "an item isn't blamed for being low on the list" {
  var learner = Learner<Int>.new(3)
  _ = late_lists(edit learner, [], delay: 0, seed: each(0..3))
  tally = learner.tally(9)
  expect 0.21 < F64(tally.chosen) / F64(tally.chosen + tally.passed_over) < 0.29
}

test "the best item recovers from an unlucky start" {
  var learner = Learner<Int>.new(3)
  for _ in 0..15 { learner.record(learner.show([11]), chosen: none) }
  lists = late_lists(edit learner, [], delay: 0, seed: each(0..3))
  expect lists.count(list => list[0] == 11) > 950
}

// Returns how many of the 1,000 lists after the first 5,000 differ from the one before. The items'
// chances run from 2% to 40%, and half of the people give up after each item.
fn late_changes(says_how_far: Bool, seed: Int) -> Int {
  var learner = Learner<Int>.new(6), visitors = Visitors.new(common_appeals, seed)
  var previous = List<Int>(), changes = 0
  for visit in 0..6000 {
    showing = learner.show(visitors.items)
    seen = visitors.attention_span(showing.items)
    chosen = visitors.choose(showing.items[..seen])
    if says_how_far {
      learner.record_seen(showing, chosen, seen)
    } else {
      learner.record(showing, chosen)
    }

    changes += Int(visit >= 5000 and showing.items != previous)
    previous = showing.items
  }

  changes
}

test "when people give up early, saying how far they got steadies the list" {
  seed = each(0..3)
  expect late_changes(says_how_far: false, seed: seed) > 500
  expect late_changes(says_how_far: true, seed: seed) < 200
}
