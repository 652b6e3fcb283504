// Checks that a learner with a memory gives unlucky items another try.
import bytes
import json
import shortlist { Learner, Pin }
import ../measure/visitors { Visitors, rare_appeals }

const items = List.filled_by(20, item => item)

// Returns the lists that were shown to visitors who passed over every item.
fn ignore(edit learner: Learner<Int>, eligible: Size, count: Int) -> List<List<Int>> {
  var visitors = Visitors.new(List.filled(eligible, 0.0), seed: 0)
  visitors.visits(edit learner, count).map(visit => visit.list)
}

fn with_memory(size: Size, memory: Int) -> Learner<Int> {
  var learner = Learner<Int>.new(size)
  learner.set_memory(memory)
  learner
}

test "two items that nobody wants go on taking turns" {
  var learner = with_memory(size: 1, memory: 200)
  lists = ignore(edit learner, eligible: 2, count: 100_000)
  for item in 0..2 {
    expect lists[400..10_000].has([item]) and lists[90_000..].has([item])
  }
}

test "saving and loading changes no later list" {
  var learner = with_memory(size: 1, memory: 200)
  _ = ignore(edit learner, eligible: 2, count: 5000)
  var from_json = json.decode<Learner<Int>>(json.encode(learner))
  var from_bytes = bytes.try_decode<Learner<Int>>(bytes.encode(learner)) else panic("it was saved")

  lists = ignore(edit learner, eligible: 2, count: 95_000)
  expect ignore(edit from_json, eligible: 2, count: 95_000) == lists
  expect ignore(edit from_bytes, eligible: 2, count: 95_000) == lists
}

test "an item that becomes good after a spell with no picks gets to the top" {
  var learner = with_memory(size: 4, memory: 200)
  _ = ignore(edit learner, eligible: 20, count: 2000)
  var visitors = Visitors.new(items.map(item => if item == 0 { 0.4 } else { 0.0 }), each(0..20))
  visitors.teach(edit learner, 10_000)
  expect visitors.visits(edit learner, 10_000).count(visit => visit.list[0] == 0) >= 9000
}

test "the best item isn't lost when picks are rare" {
  set_time_limit(300s)
  var picks = 0
  for seed in 0..20 {
    var learner = with_memory(size: 4, memory: 200), visitors = Visitors.new(rare_appeals, seed)
    visitors.teach(edit learner, 50_000)
    late = visitors.visits(edit learner, 50_000)
    expect late.any(visit => visit.list.has(19))
    picks += late.count(visit => visit.chosen is not none)
  }

  expect F64(picks) / (20.0 * 50_000.0) >= 0.055
}

test "an item's wait counts the same whether it's below the choice, unseen or not shown" {
  var learner = with_memory(size: 2, memory: 10)
  both = learner.show([0, 1])
  for _ in 0..7 { learner.record(both, chosen: none) }
  var below = copy learner, unseen = copy learner, absent = copy learner
  below.record(both, chosen: 0)
  unseen.record_seen(both, chosen: none, seen: 1)
  absent.record(absent.show([0]), chosen: 0)

  estimate = absent.optimistic_appeal(1)
  expect estimate > absent.tally(1).optimistic_appeal(absent.reports)
  expect below.optimistic_appeal(1) == estimate and unseen.optimistic_appeal(1) == estimate
}

test "a program that sets its memory again at every start doesn't put off a retry" {
  var learner = with_memory(size: 1, memory: 200)
  _ = ignore(edit learner, eligible: 2, count: 1000)
  before = copy learner
  learner.set_memory(200)
  expect learner == before
}

// Items 0 and 1 are pinned at the top in turn. Each time, the one that's let go is above items 2
// and 3, which each keep a pick. So there's always a swap to spend the step on.
test "a changing pin doesn't use up every step while an item waits" {
  var learner = with_memory(size: 4, memory: 2)
  for item in [2, 3] { learner.record(learner.show([item]), chosen: 0) }
  for _ in 0..2 { learner.record(learner.show([4]), chosen: none) }

  var tries = 0
  for visit in 0..10_000 {
    eligible = items[..if visit < 10 { 4 } else { 5 }]
    showing = learner.show(eligible, [Pin { item: visit % 2, position: 0 }])
    learner.record(showing, chosen: none)
    tries += Int(showing.items.has(4))
  }

  expect tries == 4  // That's once for each wait of 1,000 times the memory.
}

test "an old item isn't retried while new ones keep filling the list" {
  var learner = with_memory(size: 4, memory: 2)
  learner.record(learner.show_after(none, [0]), chosen: none)
  for visit in 0..5000 {
    showing = learner.show([0] + List.filled_by(4, at => 1 + 4 * visit + at))
    expect not showing.items.has(0)
    learner.record(showing, chosen: none)
  }

  expect learner.show([0, -1, -2, -3]).items == [-1, -2, -3, 0]
}

// Returns how many reports it takes for an item with only passes to reach an estimate of 40%.
fn wait_for_a_retry(passes: Int, memory: Int?) -> Int {
  var learner = Learner<Int>.new(1)
  learner.set_memory(memory)
  _ = ignore(edit learner, eligible: 1, count: passes)
  other = learner.show([1])
  while learner.optimistic_appeal(0) < 0.4 { learner.record(other, chosen: 0) }
  learner.reports - passes
}

test "measure/README.md's figures for how late a retry can come" {
  expect wait_for_a_retry(passes: 20, memory: none) / 1000 == 617
  expect [20, 60, 200].map(passes => wait_for_a_retry(passes, 200)) == [1606, 7024, 24_378]
  expect [20, 60, 200].map(passes => wait_for_a_retry(passes, 1000)) == [5481, 28_931, 105_278]
  expect shortlist.Tally { passed_over: 60 }.optimistic_appeal(reports: 1 << 56) < 0.4
}

test "when nobody picks, each of 20 items is back within 400 visits" {
  var learner = with_memory(size: 4, memory: 200), shown_at = List.filled(20, 0), longest = 0
  for visit, list in ignore(edit learner, eligible: 20, count: 100_000) {
    for item in list { shown_at[item] = visit }
    for at in shown_at { longest = max(longest, visit - at) }
  }

  expect longest < 400
}

type Item = Int where 0 <= it < 8
type Places = Int where 1 <= it <= 5
type Steps = Int where 1 <= it <= 3
type Memory = Int where 1 <= it <= 30

// Each of these happens several times in a row, so that tallies fill up.
type Event = pick(Item) | pass(Item) | fade | set_memory(Memory?)

fn Event.happen(self, edit learner: Learner<Int>) {
  match self {
    :pick(item) => learner.record(learner.show_after(none, [item]), chosen: 0)
    :pass(item) => learner.record(learner.show_after(none, [item]), chosen: none)
    :fade => learner.fade()
    :set_memory(memory) => learner.set_memory(memory)
  }
}

test "whatever came before, every item keeps being tried while people pass over the whole list" (
  past: List<(Event, u8)>,
  size: Places,
  max_steps: Steps,
  memory: Memory,
  last_item: Item,
  has_pin: Bool,
) {
  var learner = Learner<Int>.new(size, max_steps)
  for (event, times) in past {
    for _ in 0..times { event.happen(edit learner) }
  }

  learner.set_memory(memory)
  eligible = items[..=last_item]
  pins: List<Pin<Int>> = if has_pin and size > 1 { [Pin { item: 0, position: 0 }] } else { [] }
  expect_retries(edit learner, eligible, [pins], longest_wait: 1000 * memory)
}

test "every item keeps being tried while pins change, whichever items have been picked" {
  memory = each(1..=6)
  var learner = with_memory(size: 4, memory: memory)
  eligible = items[..6]
  picked = each(0..64)
  for item in eligible {
    if (picked >> item) % 2 == 1 { Event.pick(item).happen(edit learner) }
  }

  (first, second) = each((0, 0), (1, 1), (0, 2), (3, 0))
  pin_sets: List<List<Pin<Int>>> = [
    [Pin { item: 0, position: first }],
    [Pin { item: 1, position: second }],
  ]
  expect_retries(edit learner, eligible, pin_sets, longest_wait: 1100 * memory)
}

// Everyone passes over the whole list, and the showings take the sets of pins in turn.
fn expect_retries(
  edit learner: Learner<Int>,
  eligible: [Int],
  pin_sets: [List<Pin<Int>>],
  longest_wait: Int,
) {
  memory = learner.memory else panic("only a memory promises a retry")

  // The first rounds could pass on what's left of the past, so they go on until that's long gone.
  var visits = 0
  while visits < 50 * memory {
    var untried = Set.of(eligible)
    for _ in 0..longest_wait {
      showing = learner.show(eligible, pin_sets[visits % pin_sets.size])
      learner.record(showing, chosen: none)
      visits += 1
      untried.retain(item => not showing.items.has(item))
      if untried.is_empty() { break }
    }

    expect untried.keys() == []
  }
}
