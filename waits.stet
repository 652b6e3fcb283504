// Times how long each item has waited, so that a learner with a memory tries it again.
//
// An item's wait is the number of reports since it was last passed over, or since the learner got a
// memory if that's later. `clock` counts the reports since the learner got one, and `last_passed`
// has its reading when each item was last passed over. With no memory, neither changes.
//
// A wait does two things. It steadily widens the item's estimate, and at a deadline it makes the
// item overdue.

part of shortlist

// Each wait of this many times the memory adds 1 to an item's widening. Fewer would make lists more
// restless, and more would make a retry later.
const widening_scale = 10.0

// An item is overdue after a wait of this many times the memory. It's long so that it seldom
// decides a step, since an item's gap is nearly always the largest by then.
const retry_deadline = 1000

internal fn Learner.wait(self, item: Item) -> Size { @clock - (@last_passed.get(item) else 0) }

// Returns what an item's z² is multiplied by. A memory keeps the listed items' estimates from
// falling far, however often they're passed over, so an item that's waiting has to rise to meet
// them.
fn Learner.widening(self, item: Item) -> F64 {
  memory = @memory else return 1.0
  1.0 + F64(@wait(item)) / (widening_scale * F64(memory))
}

// Says whether an item's way onto the list comes before any swap.
fn Learner.is_overdue(self, item: Item) -> Bool {
  @memory is some(memory) and @wait(item) / retry_deadline >= memory
}

// Moves the clock on by the report that was just counted, and restarts the waits of the items that
// it passed over. A pick doesn't end a wait, since it would then lower the item's estimate.
fn Learner.time_waits(edit self, passed_items: [Item]) {
  proved require @clock < @reports
  claim @has_timed_waits(old self, passed_items)

  if @memory is none { return }
  @clock += 1
  for item in passed_items { @last_passed[item] = @clock }
}

fn Learner.drop_wait(edit self, item: Item) { @last_passed.swap_remove(item) }

fn Learner.drop_waits_of_unknown_items(edit self) {
  @last_passed.retain((item, _) => @tallies.has(item))
}

fn Learner.drop_all_waits(edit self) {
  @last_passed.clear()
  @clock = 0
}
