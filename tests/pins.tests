// Checks which items leave when new pins leave no room for them all.
import shortlist { Learner, Pin }
import ../measure/visitors { Visitors, common_appeals }
import ./helpers { BothCounts, Saved }

// Returns the list after `last`, with items and pins given as letters, and a dot for no pin. Out of
// 100 times, a was picked 40, b 30, c 20 and r 10.
fn next(last: Str, eligible: Str, pinned: Str, picks_of_p: Int = 5, max_steps: Int = 0) -> Text {
  picks = Map<Text, Int>.of_pairs([("a", 40), ("b", 30), ("c", 20), ("r", 10), ("p", picks_of_p)])
  var saved = Saved<BothCounts> { size: 4, max_steps, reports: 500, last_shown: items_in(last) }
  for item, chosen in picks {
    saved.tallies[item] = BothCounts { chosen, passed_over: 100 - chosen }
  }

  var pins = List<Pin<Text>>()
  for position, item in items_in(pinned) {
    if item != "." { pins.push(Pin { item, position }) }
  }

  var learner = saved.load()
  learner.show(items_in(eligible), pins).items.join("")
}

fn items_in(letters: Str) -> List<Text> { letters.char_list().map(letter => "{letter}") }

test "a poor item leaves when a pin takes its place" {
  expect next("pabc", eligible: "pabcq", pinned: "q", max_steps: each(0, 1)) == "qabc"
}

test "two poor items leave when pins take their places" {
  expect next("parb", eligible: "pabcqrs", pinned: "q.s", max_steps: each(0, 1)) == "qasb"
}

test "the last item leaves if it's no better than the one whose place was taken" {
  expect next("pabc", eligible: "pabcq", pinned: "q", picks_of_p: each(50, 20)) == "qpab"
}

test "a poor item stays if no pin took its place" {
  expect next("pabc", eligible: "pabcq", pinned: "...q") == "pabq"
}

test "a poor item stays if there's room for it" {
  expect next("pabc", eligible: "pabq", pinned: "q") == "qpab"
}

test "items leave one at a time, so the next to last can be next" {
  expect next("abcr", eligible: "abcrqs", pinned: "qs") == "qsab"
  expect next("cbpa", eligible: "abcpqs", pinned: "qs") == "qspa"
  expect next("acpr", eligible: "acprqs", pinned: ".qs") == "aqsc"
}

test "pinning a different poor item each time doesn't push the best ones off" {
  set_time_limit(120s)
  var picks = 0
  for seed in 0..20 {
    var learner = Learner<Int>.new(4), visitors = Visitors.new(common_appeals, seed)
    for visit in 0..20_000 {
      chosen = visitors.visit(edit learner, [Pin { item: visit % 8, position: 0 }]).chosen
      picks += Int(visit >= 10_000 and chosen is not none)
    }
  }

  expect F64(picks) / (20.0 * 10_000.0) >= 0.75
}
