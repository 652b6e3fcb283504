// Runs generated histories through the public calls, and holds each to the rules in NOTES.md.
import shortlist { BadSeenCount, ChoiceNotSeen, Learner, NoSuchPosition, Pin, Showing }
import ./model

type Item = a | b | c | d | e | f | g
type Position = Int where -1 <= it <= 5
type Seen = Int where -1 <= it <= 6
type Small = Int where 0 <= it <= 5

// Eligibility and pins last until they're changed, so that many showings in a row share them.
type Step =
  | show
  | toggle(Item)
  | pin(Item, Position)
  | unpin_all
  | forget(Item)
  | fade
  | set_memory(Small?)
  | report(which: u8, chosen: Position?, seen: Seen?)
  | show_and_report(chosen: Position?, seen: Seen?)

// What people did: each item that they reached, and whether they chose it. `passes` has the items
// that each report passed over, since the learner got a memory.
type Diary { entries: List<(Item, Bool)> = [], memory: Int? = none, passes: List<List<Item>> = [] }

fn Diary.total(self, item: Item) -> Int { @entries.count(entry => entry.0 == item) }

// Strikes out an item's even-numbered picks and its odd-numbered passes. A lone
// entry goes either way.
fn Diary.halve(edit self, item: Item) {
  var kept = List<(Item, Bool)>()
  for at, entry in @entries {
    is_odd = @entries[..=at].count(other => other == entry) % 2 == 1
    if entry.0 != item or (is_odd == entry.1 and @total(item) > 1) { kept.push(entry) }
  }

  @entries = kept
}

fn Diary.add(edit self, item: Item, was_chosen: Bool) {
  if @total(item) == @memory { @halve(item) }
  @entries.push((item, was_chosen))
}

fn Diary.set_memory(edit self, edit learner: Learner<Item>, memory: Int?) {
  if memory == 0 {
    before = copy learner
    expect learner.set_memory(memory) fails shortlist.BadMemory { memory: 0 }
    expect learner == before
    return
  }

  learner.set_memory(memory)
  if @memory is none { @passes.clear() }
  @memory = memory
  for item in Item.all {
    while memory is some(limit) and @total(item) > limit { @halve(item) }
  }
}

fn send(edit learner: Learner<Item>, showing: Showing<Item>, chosen: Int?, seen: Int?) {
  if seen is some(count) {
    learner.record_seen(showing, chosen, count)
  } else {
    learner.record(showing, chosen)
  }
}

fn Diary.report(
  edit self,
  edit learner: Learner<Item>,
  showing: Showing<Item>,
  chosen: Int?,
  seen: Int?,
) {
  before = copy learner
  size = showing.items.size
  count = seen else size
  if chosen is some(position) and showing.items.get(position) is none {
    expect send(edit learner, showing, chosen, seen) fails NoSuchPosition { position, size }
  } else if count < 0 or count > size {
    expect send(edit learner, showing, chosen, seen) fails BadSeenCount { seen: count, size }
  } else if chosen is some(position) and showing.items[..count].get(position) is none {
    expect send(edit learner, showing, chosen, seen) fails ChoiceNotSeen { position, seen: count }
  } else {
    send(edit learner, showing, chosen, seen)
    passed = showing.items[..chosen else count]
    for item in passed { @add(item, false) }
    @passes.push(copy passed)
    if chosen is some(position) { @add(showing.items[position], true) }

    expect learner.reports == before.reports + 1
    for item in Item.all {
      expect passed.has(item) or learner.optimistic_appeal(item) >= before.optimistic_appeal(item)
    }

    return
  }

  expect learner == before
}

fn Diary.check(self, learner: Learner<Item>) {
  expect learner.memory == @memory
  for item in Item.all {
    expect learner.tally(item).chosen == @entries.count(entry => entry == (item, true))
    expect learner.tally(item).passed_over == @entries.count(entry => entry == (item, false))
    expect (learner.optimistic_appeal(item) - @estimate(item, learner.reports)).abs() < 1e-9
  }
}

// The top of the Wilson score interval in its textbook form, with the z² that README.md gives.
fn Diary.estimate(self, item: Item, reports: Int) -> F64 {
  if @total(item) == 0 { return 1.0 }

  wait = @passes.reversed().find_where(passed => passed.has(item)) else @passes.size
  widening = @memory.map(memory => 1.0 + F64(wait) / F64(10 * memory)) else 1.0
  z_squared = F64(reports + 2).ln() * widening
  total = F64(@total(item))
  picks = F64(@entries.count(entry => entry == (item, true)))
  spread = (z_squared * (picks * (total - picks) / total + z_squared / 4.0)).sqrt()
  (picks + z_squared / 2.0 + spread) / (total + z_squared)
}

fn can_honor(pins: [Pin<Item>], eligible: [Item], size: Int) -> Bool {
  pins.all(
    pin => 0 <= pin.position < size
      and (pin.position < eligible.size or not eligible.has(pin.item))
      and pins.all(other => (other.item == pin.item) == (other.position == pin.position))
  )
}

// Says whether the pins really have the fault that the error names.
fn is_true_of(error: shortlist.BadPin, pins: [Pin<Item>], eligible: [Item], size: Int) -> Bool {
  match error {
    :outside_list(at, limit) =>
      limit == size and not (0 <= at < size) and pinned_at(pins, at).size > 0
    :two_items(at) => pinned_at(pins, at).size > 1
    :two_positions(first, second) =>
      first != second and pinned_at(pins, first).has_any(pinned_at(pins, second))
    :too_few_items(at, count) =>
      count == eligible.size and at >= count and pinned_at(pins, at).has_any(Set.of(eligible))
  }
}

fn pinned_at(pins: [Pin<Item>], position: Int) -> Set<Item> {
  Set.of(pins.filter(pin => pin.position == position).map(pin => pin.item))
}

// Returns every row that's at most `steps` steps from this one.
fn rows_within(start: [Item], steps: Int, unpinned: [Item]) -> Set<List<Item>> {
  var rows = Set<List<Item>>()
  rows.put(copy start)
  for _ in 0..steps {
    for row in rows.keys() {
      for at in 1..row.size {
        var traded = copy row
        traded.swap(at - 1, at)
        rows.put(traded)
      }

      for item in unpinned {
        if not row.is_empty() and not row.has(item) { rows.put(row[..row.size - 1] + [item]) }
      }
    }
  }

  rows
}

// Shows a list and checks it, or returns none if it was rightly refused.
fn checked_show(
  edit learner: Learner<Item>,
  previous: [Item],
  eligible: [Item],
  pins: [Pin<Item>],
) -> Showing<Item>? {
  if not can_honor(pins, eligible, learner.size) {
    before = copy learner
    expect learner.show(eligible, pins) fails _
    _ = learner.show(eligible + eligible, pins) catch e {
      expect is_true_of(e, pins, eligible, learner.size)
    }

    expect learner == before
    return none
  }

  // Someone who has seen nothing gets a first list, whatever others have seen.
  expect learner.show_after(none, eligible, pins).items
    == model.expected_list(learner, [], eligible, pins)

  showing = learner.show(eligible + eligible, pins)
  list = showing.items
  expect list == model.expected_list(learner, previous, eligible, pins)

  active = pins.filter(pin => eligible.has(pin.item))
  expect list.size == min(learner.size, eligible.size)
  expect list.all(item => eligible.has(item) and list.count(other => other == item) == 1)
  expect active.all(pin => list[pin.position] == pin.item)

  unpinned = eligible.filter(item => not active.any(pin => pin.item == item))
  was = previous.filter(item => unpinned.has(item))
  now = list.filter(item => unpinned.has(item))
  is_forced = previous.size != list.size
    or previous.any(item => not eligible.has(item))
    or active.any(pin => previous[pin.position] != pin.item)
  if not is_forced {
    expect rows_within(was, learner.max_steps, unpinned).has(now)
  }

  // A first list is the best one, and so is one that could have moved but didn't.
  if previous.is_empty() or (list == previous and learner.max_steps > 0) {
    best = unpinned.map(item => learner.optimistic_appeal(item)).sorted().reversed()
    expect now.map(item => learner.optimistic_appeal(item)) == best[..now.size]
  }

  showing
}

// Says whether a memory was raised or removed.
fn is_looser(memory: Int?, earlier: Int?) -> Bool {
  earlier is some(limit) and (memory else Int.max_value()) > limit
}

test "every history keeps the rules" (size: Small, limit: Small, steps: List<Step>) {
  var learner = Learner<Item>.new(size, max_steps: limit % 4), diary = Diary {}
  var eligible: List<Item> = copy Item.all, pins = List<Pin<Item>>()
  var showings = List<Showing<Item>>()
  for step in steps {
    before = copy learner
    match step {
      :toggle(item) => if eligible.find(item) is some(at) {
        _ = eligible.remove(at)
      } else {
        eligible.push(item)
      }
      :pin(item, position) => pins = pins.last_items(2) + [Pin { item, position }]
      :unpin_all => pins.clear()
      :forget(item) => {
        learner.forget(item)
        diary.entries.retain(entry => entry.0 != item)
      }
      :fade => {
        learner.fade()
        for item in Item.all { diary.halve(item) }
      }
      :set_memory(memory) => diary.set_memory(edit learner, memory)
      :report(which, chosen, seen) => if not showings.is_empty() {
        diary.report(edit learner, showings[Int(which) % showings.size], chosen, seen)
      }
      :show | :show_and_report(_, _) => {
        previous = showings.last()?.items else []
        showing = checked_show(edit learner, previous, eligible, pins) else continue
        if step is :show_and_report(chosen, seen) {
          diary.report(edit learner, showing, chosen, seen)
        }

        showings.push(showing)
      }
    }

    if step is :fade | :set_memory(_) { expect learner.reports == before.reports }
    if step is :fade | :set_memory(_) and not is_looser(learner.memory, before.memory) {
      expect Item.all.all(item => learner.optimistic_appeal(item) >= before.optimistic_appeal(item))
    }

    diary.check(learner)
  }
}

test "every report on a short list keeps the rules" {
  var learner = Learner<Item>.new(each(0..=5)), diary = Diary {}
  diary.set_memory(edit learner, each(none, 1, 3))
  showing = learner.show(Item.all)
  numbers: List<Int?> = [none, -1, 0, 1, 2, 3, 4, 5, 6]
  for chosen in numbers {
    for seen in numbers {
      diary.report(edit learner, showing, chosen, seen)
      diary.check(learner)
    }
  }
}

test "a refusal names a fault that the pins really have" {
  eligible = Item.all[..each(0..4)]
  pins = [
    Pin<Item> { item: :a, position: each(-1..=5) },
    Pin<Item> { item: each(Item.a, Item.b), position: each(-1..=5) },
  ]

  var learner = Learner<Item>.new(4)
  _ = checked_show(edit learner, [], eligible, pins)
}
