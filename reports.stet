// Counts a report in the tallies.

part of shortlist

fn Showing.check_position(self, chosen: Int?) {
  if chosen is some(position) and not (0 <= position < @items.size) {
    fail NoSuchPosition { position, size: @items.size }
  }
}

// Counts a report from someone who read down these items until they chose one, or ran out.
fn Learner.count_report(edit self, list: [Item], chosen: Int?) {
  proved require rules.is_distinct(list)
  proved require if chosen is some(position) { 0 <= position < list.size }

  passed_count = chosen else list.size
  if not @can_count(list, passed_count) { fail CountIsFull {} }

  @reports += 1
  @time_waits(list[..passed_count])
  for position, item in list {
    invariant position <= passed_count
    invariant every at, other in list {
      if at < position {
        @tally(other).chosen == (old self).tally_to_add_to(other).chosen
          and @tally(other).passed_over == (old self).tally_to_add_to(other).passed_over + 1
      } else {
        @tallies.get(other) == (old @tallies).get(other)
      }
    }

    invariant every other: Item {
      list.has(other) or @tallies.get(other) == (old @tallies).get(other)
    }

    edit counts = @tallies.get_or_insert(item, Tally {})
    if @memory is some(limit) and counts.total() == limit { counts = counts.halved() }
    if chosen == position {
      counts.chosen += 1
      return
    }

    counts.passed_over += 1
  }
}

// Says whether there's room in each count that a report would add to.
fn Learner.can_count(self, list: [Item], passed_count: Size) -> Bool {
  claim result == @counts_would_fit(list, passed_count)

  if @reports == max_count { return false }
  if @memory is not none { return true }  // Halving makes room.
  for position, item in list {
    invariant position <= passed_count

    if position == passed_count { return @tally(item).chosen < max_count }
    if @tally(item).passed_over == max_count { return false }
  }

  true
}
