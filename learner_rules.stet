// What's promised about a learner's calls, in the terms that their claims use. None of this is
// compiled.

part of shortlist

spec fn Learner.may_follow(
  self,
  before: [Item],
  after: [Item],
  eligible: [Item],
  pins: [Pin<Item>],
) -> Bool {
  movement.follows(before, after, eligible, pins, @max_steps, item => @optimistic_appeal(item))
}

spec fn Learner.is_best(self, list: [Item], eligible: [Item], pins: [Pin<Item>]) -> Bool {
  movement.is_best(list, eligible, pins, item => @optimistic_appeal(item))
}

// All that an accepted report does, for a person who saw the first `seen` of the items shown.
spec fn Learner.has_counted(
  self,
  before: Learner<Item>,
  shown: [Item],
  chosen: Int?,
  seen: Int,
) -> Bool {
  passed_count = chosen else seen
  0 <= passed_count <= shown.size
    and @has_one_more_report(before)
    and @has_tallied_the_reached(before, shown, chosen, seen)
    and @has_left_the_rest_alone(before, shown, chosen, seen)
    and @has_timed_waits(before, shown[..passed_count])
}

// The items that were seen are passed over once, down to the chosen one, which is credited once.
spec fn Learner.has_tallied_the_reached(
  self,
  before: Learner<Item>,
  shown: [Item],
  chosen: Int?,
  seen: Int,
) -> Bool {
  passed_count = chosen else seen
  every position, item in shown {
    if position < seen and position <= passed_count {
      @tally(item).passed_over
          == before.tally_to_add_to(item).passed_over + Int(position < passed_count)
        and @tally(item).chosen == before.tally_to_add_to(item).chosen + Int(chosen == position)
    }
  }
}

// An item that was below the choice, wasn't seen or wasn't shown keeps its tally, or still has
// none.
spec fn Learner.has_left_the_rest_alone(
  self,
  before: Learner<Item>,
  shown: [Item],
  chosen: Int?,
  seen: Int,
) -> Bool {
  (every position, item in shown {
    if position >= seen or position > (chosen else seen) {
      @tallies.get(item) == before.tallies.get(item)
    }
  })
    and every item: Item {
      shown.has(item) or @tallies.get(item) == before.tallies.get(item)
    }
}

// One more report has been counted, and the settings and the last list are as they were.
spec fn Learner.has_one_more_report(self, before: Learner<Item>) -> Bool {
  @reports == before.reports + 1 and identical(self, Learner {
    ..before,
    reports: @reports,
    tallies: @tallies,
    clock: @clock,
    last_passed: @last_passed,
  })
}

// Under a memory, the items that were passed over start a new wait, and all others have waited one
// report longer, whether they were shown or not.
spec fn Learner.has_timed_waits(self, before: Learner<Item>, passed_items: [Item]) -> Bool {
  if @memory is none {
    return @clock == before.clock and identical(@last_passed, before.last_passed)
  }

  every item: Item {
    @wait(item) == if passed_items.has(item) { 0 } else { before.wait(item) + 1 }
  }
}

// An item's tally as a report finds it, after any halving to make room.
spec fn Learner.tally_to_add_to(self, item: Item) -> Tally {
  counts = @tally(item)
  if @memory is some(limit) and counts.chosen + counts.passed_over == limit {
    counts.halved()
  } else {
    counts
  }
}

// No count that the report would add to is at its limit.
spec fn Learner.counts_would_fit(self, list: [Item], passed_count: Int) -> Bool {
  @reports + 1 <= 1 << 56 and every position, item in list {
    @tally_to_add_to(item).passed_over + Int(position < passed_count) <= 1 << 56
      and @tally_to_add_to(item).chosen + Int(position == passed_count) <= 1 << 56
  }
}
