// Learns which few items to show, and in what order, from the position that a person picks.
//
// People read a list from the top until something suits. So the items above the one that they chose
// were passed over, and those below it were never seen. Positions count from 0.
//
// This file has the saved types and the public calls, with their claims. The terms that those
// claims use are in learner_rules.stet.

pub module

part errors, learner_rules, reports, waits

import bytes { Bytes }
import json { Json }
import ./arrange
import ./movement
import ./pinning
import ./rules
import ./tally

pub type BadPin = pinning.BadPin
pub type Pin<Item: Key + Owned + Copy> = pinning.Pin<Item>
pub type Tally = tally.Tally

// A list as it was shown. Keep it until you know what was chosen, and then give it to `record`.
pub type Showing<Item: Key + Owned + Copy> { pub readonly items: List<Item> }
  claim rules.is_distinct(@items)

// A showing is saved as its list. That may come back from a stranger, so it's checked in one pass.
pub Showing<Item: Key + Owned + Copy> is StandIn {
  fn stand_in(self) -> List<Item> { copy @items }

  rejection = "must not have an item twice"

  fn from_stand_in(take items: List<Item>) -> Showing<Item>? {
    if Set.of(items).size == items.size { Showing { items } } else { none }
  }
}

// The largest total that any one item's tally may have. A larger one would let a count fill up
// before its tally was halved.
pub type Memory = Int where 1 <= it <= max_count

pub type Learner<Item: Key + Owned + Copy> {
  pub readonly size: Size,
  pub readonly max_steps: Size,
  pub readonly memory: Memory?,
  pub readonly reports: Size,
  tallies: Map<Item, Tally>,
  last_shown: Showing<Item>,

  // These time each item's wait, and only waits.stet uses them. A record of their own would change
  // the saved form.
  clock: Size = 0,
  last_passed: Map<Item, Size> = Map(),
}
  claim @clock <= @reports and every _, time in @last_passed { time <= @clock }
  claim if @memory is some(limit) {
    every _, counts in @tallies { counts.chosen + counts.passed_over <= limit }
  }

// Both can be saved, and a showing can travel with its page and come back with the choice.
pub Showing<Item: Key + Owned + Copy + Json> is Json
pub Showing<Item: Key + Owned + Copy + Bytes<For>> is Bytes
pub Learner<Item: Key + Owned + Copy + Json> is Json { omits_defaults = true }
pub Learner<Item: Key + Owned + Copy + Bytes<For>> is Bytes

// The largest Size. The claims write it as `1 << 56`, the limit that README.md gives, so that a
// slip here would fail a proof instead of changing what they say.
const max_count = 1 << 56

// Makes a learner whose lists have up to `size` items, and move by up to `max_steps` steps from one
// showing to the next. In a step, two neighbors trade places, or the last item gives way to a new
// one. Pinned places are stepped over.
pub fn Learner.new(size: Size, max_steps: Size = 1) -> Learner<Item> {
  claim result.size == size and result.max_steps == max_steps and result.reports == 0
  claim result.last_shown.items.is_empty() and every item: Item { result.tally(item) == Tally {} }
  claim result.memory is none

  Learner {
    size,
    max_steps,
    memory: none,
    reports: 0,
    tallies: Map(),
    last_shown: Showing { items: [] },
  }
}

// Returns the next list to show, which stays close to the one that this returned last. Among new
// items that look equally good, those that come first in `eligible` go first.
pub fn Learner.show(edit self, eligible: [Item], pins: [Pin<Item>] = []) -> Showing<Item>
    fails BadPin {
  claim never panics
  claim fails == not rules.can_honor(pins, eligible, @size)
  claim if succeeds { rules.is_sound(result.items, eligible, pins, @size) }
  claim if succeeds {
    rules.stays_near_unless_forced(old @last_shown.items, result.items, eligible, pins, @max_steps)
  }

  claim if succeeds {
    (old self).may_follow(old @last_shown.items, result.items, eligible, pins)
  }

  claim if succeeds and (old @last_shown.items).is_empty() {
    (old self).is_best(result.items, eligible, pins)
  }

  claim identical(
    self,
    if succeeds { Learner { ..old self, last_shown: result } } else { old self },
  )

  showing = @show_after(copy @last_shown, eligible, pins)
  @last_shown = showing
  showing
}

// Like `show`, but stays close to the showing that you pass, and remembers nothing. Use it when
// several people share a learner, with the last list that this person saw, or `none` for their
// first.
pub fn Learner.show_after(
  self,
  previous: Showing<Item>?,
  eligible: [Item],
  pins: [Pin<Item>] = [],
) -> Showing<Item> fails BadPin {
  claim never panics
  claim fails == not rules.can_honor(pins, eligible, @size)
  claim if succeeds { rules.is_sound(result.items, eligible, pins, @size) }
  claim if succeeds and previous is some(seen) {
    rules.stays_near_unless_forced(seen.items, result.items, eligible, pins, @max_steps)
  }

  claim if succeeds {
    @may_follow(previous?.items else [], result.items, eligible, pins)
  }

  // A first list is in the best order at once, whatever anyone else has been shown.
  claim if succeeds and (previous?.items else []).is_empty() {
    @is_best(result.items, eligible, pins)
  }

  before = previous?.items else []
  items = arrange.next_list(
    before,
    eligible,
    pins,
    @size,
    @max_steps,
    item => @optimistic_appeal(item),
    item => @is_overdue(item),
  )
  Showing { items }
}

// Learns from the position that was chosen in a showing, or from `none` if the person read it all
// and chose nothing. Showings can be reported late, in any order or never, but each call counts.
// If an item that they reached has a total that equals the memory, its tally is halved first.
pub fn Learner.record(edit self, showing: Showing<Item>, chosen: Int?)
    fails NoSuchPosition | CountIsFull {
  spec passed_count = chosen else showing.items.size
  spec is_outside = chosen is some(position) and not (0 <= position < showing.items.size)

  claim never panics
  claim fails == (is_outside or not (old self).counts_would_fit(showing.items, passed_count))
  claim if old @memory is not none { fails == (is_outside or old @reports == 1 << 56) }
  claim if is_outside {
    fails NoSuchPosition { position: passed_count, size: showing.items.size }
  } else {
    succeeds or fails CountIsFull {}
  }

  claim if fails { identical(self, old self) }
  claim if succeeds {
    @has_counted(old self, showing.items, chosen, seen: showing.items.size)
  }

  showing.check_position(chosen)
  @count_report(showing.items, chosen)
}

// Like `record`, for a person who saw only the first `seen` items, pinned ones included. If they
// chose nothing, just those were passed over. An item below a choice is left alone even if it was
// seen.
//
// This is a call of its own so that callers of `record` don't have to handle its failures.
pub fn Learner.record_seen(edit self, showing: Showing<Item>, chosen: Int?, seen: Int)
    fails NoSuchPosition | BadSeenCount | ChoiceNotSeen | CountIsFull {
  claim never panics
  claim if chosen is some(position) and not (0 <= position < showing.items.size) {
    fails NoSuchPosition { position, size: showing.items.size }
  } else if not (0 <= seen <= showing.items.size) {
    fails BadSeenCount { seen, size: showing.items.size }
  } else if chosen is some(position) and position >= seen {
    fails ChoiceNotSeen { position, seen }
  } else if (old self).counts_would_fit(showing.items[..seen], chosen else seen) {
    succeeds
  } else {
    fails CountIsFull {}
  }

  claim if fails { identical(self, old self) }
  claim if succeeds { @has_counted(old self, showing.items, chosen, seen) }

  showing.check_position(chosen)
  if not (0 <= seen <= showing.items.size) { fail BadSeenCount { seen, size: showing.items.size } }
  if chosen is some(position) and position >= seen { fail ChoiceNotSeen { position, seen } }

  @count_report(showing.items[..seen], chosen)
}

// Sets the largest total that any one item's tally may have, or `none` for no limit. Each tally
// that's over it is halved at once, as often as it takes to fit.
pub fn Learner.set_memory(edit self, memory: Int?) fails BadMemory {
  claim never panics
  claim if memory is some(limit) and not (1 <= limit <= 1 << 56) {
    (fails BadMemory { memory: limit }) and identical(self, old self)
  } else {
    succeeds and @memory == memory
  }

  claim if @memory is some(limit) {
    identical(self, Learner { ..old self, memory: limit, tallies: @tallies })
      and every item: Item { @tally(item) == (old self).tally(item).halved_until(limit) }
  } else if succeeds {
    identical(self, Learner { ..old self, memory: none, clock: 0, last_passed: @last_passed })
      and @last_passed.is_empty()
  }

  claim every item: Item { @tally(item).is_within((old self).tally(item)) }

  if memory is some(asked) {
    limit = Memory.of(asked) else fail BadMemory { memory: asked }
    for _, edit counts in @tallies { counts = counts.fitted(limit) }
    @memory = limit
  } else {
    @memory = none
    @drop_all_waits()
  }
}

// Halves every tally once, so that old feedback counts for less and items off the list get another
// try. An item that's left with nothing is forgotten.
pub fn Learner.fade(edit self) {
  claim never panics
  claim identical(self, Learner { ..old self, tallies: @tallies, last_passed: @last_passed })
  claim every item: Item { @tally(item) == (old self).tally(item).halved() }
  claim every item: Item { @tally(item).is_within((old self).tally(item)) }
  claim every _, counts in @tallies { counts.total() > 0 }
  claim every item: Item {
    if @tallies.has(item) {
      @wait(item) == (old self).wait(item)
    } else {
      not @last_passed.has(item)
    }
  }

  for _, edit counts in @tallies { counts = counts.halved() }
  @tallies.retain((_, counts) => counts.total() > 0)
  @drop_waits_of_unknown_items()
}

// Drops what's known about an item that's gone for good, which frees its memory, or about one that
// has changed, which gives it a fresh start. The last list still names it, and is saved, until
// `show` returns one without it.
pub fn Learner.forget(edit self, item: Item) {
  claim not @tallies.has(item) and not @last_passed.has(item)
  claim identical(self, Learner { ..old self, tallies: @tallies, last_passed: @last_passed })
  claim every other: Item {
    other == item
      or (@tally(other) == (old self).tally(other) and @wait(other) == (old self).wait(other))
  }

  @tallies.swap_remove(item)
  @drop_wait(item)
}

// Returns how often an item has been chosen and passed over.
pub fn Learner.tally(self, item: Item) -> Tally { @tallies.get(item) else Tally {} }

// Returns the number that an item is ranked by: the highest chance, from 0 to 1, that someone who
// reaches it may plausibly have of choosing it.
//
// This is inline because sorting calls it in a loop. Without that, `show` takes half as long again.
pub inline fn Learner.optimistic_appeal(self, item: Item) -> F64 {
  claim result <= 1.0
  claim if @tally(item).passed_over == 0 { result == 1.0 }

  @tally(item).widened_appeal(@reports, @widening(item))
}
