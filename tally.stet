// What's known about one item, and how appealing it may be.

// Counts the times that people reached an item. A showing in which they stopped above it isn't
// here.
pub data Tally { chosen: Size = 0, passed_over: Size = 0 }

// A tally as it's saved. This has no defaults, since a count that's missing from saved data was
// lost, and reading it as 0 could make a poor item look like the best.
pub data SavedTally { chosen: Size, passed_over: Size }

pub Tally is StandIn {
  fn stand_in(self) -> SavedTally { SavedTally { chosen: @chosen, passed_over: @passed_over } }

  fn from_stand_in(take saved: SavedTally) -> Tally? {
    Tally { chosen: saved.chosen, passed_over: saved.passed_over }
  }
}

// Returns the number of picks and passes together.
internal fn Tally.total(self) -> Int { @chosen + @passed_over }

// Returns half of the tally, rounded in the item's favor. A lone pick would then last forever, so a
// total of 1 becomes nothing.
internal fn Tally.halved(self) -> Tally {
  claim if @chosen + @passed_over == 1 {
    result == Tally {}
  } else {
    0 <= 2 * result.chosen - @chosen <= 1 and 0 <= @passed_over - 2 * result.passed_over <= 1
  }

  // So any tally comes to nothing in time.
  claim result.total() < @total() or @total() == 0

  if @total() == 1 { return Tally {} }
  Tally { chosen: (@chosen + 1) / 2, passed_over: @passed_over / 2 }
}

// Returns the tally, halved as often as it takes to fit the memory.
internal fn Tally.fitted(self, memory: Size) -> Tally {
  claim terminates
  claim result == @halved_until(memory)

  var counts = self
  while counts.total() > memory {
    decreases counts.total()

    counts = counts.halved()
  }

  counts
}

pub spec fn Tally.halved_until(self, memory: Size) -> Tally {
  decreases @total()
  claim result.total() <= memory and result.is_within(self)

  if @chosen + @passed_over <= memory { self } else { @halved().halved_until(memory) }
}

// Neither count is higher than the other tally's.
pub spec fn Tally.is_within(self, other: Tally) -> Bool {
  @chosen <= other.chosen and @passed_over <= other.passed_over
}

// Returns the highest chance of being chosen, once reached, that the tally leaves plausible. That's
// the top of its Wilson score interval, from 0 to 1, and it's 1 for an item that nobody has
// reached.
//
// The interval widens with `reports`, the number of showings that have been reported on, but so
// slowly that an item that had an unlucky start may never get another try.
//
// A learner ranks by this only while it has no memory. With one, it widens the interval further as
// an item waits, so ask `Learner.optimistic_appeal` for the number that it ranks by.
pub fn Tally.optimistic_appeal(self, reports: Size) -> F64 {
  claim result <= 1.0
  claim if @passed_over == 0 { result == 1.0 }

  @widened_appeal(reports, widening: 1.0)
}

// The same, with z² multiplied by `widening`. As that grows, any tally's estimate nears 1.
internal fn Tally.widened_appeal(self, reports: Size, widening: F64) -> F64 {
  claim result <= 1.0  // So it isn't NaN, and any two estimates can be compared.
  claim if @passed_over == 0 { result == 1.0 }

  if @passed_over == 0 { return 1.0 }

  // Wilson's equation is solved for the square root of the odds against being chosen. In this form,
  // a pick or a report moves each term only one way, so rounding can't turn a gain into a loss.
  chosen = F64(@chosen)
  passes = F64(@passed_over)
  z_squared = F64(reports + 2).ln() * widening
  doubt = z_squared * (chosen + passes)
  root = 2.0 * passes / (doubt.sqrt() + (doubt + 4.0 * chosen * passes).sqrt())
  estimate = 1.0 / (1.0 + root * root)
  if estimate < 1.0 { estimate } else { 1.0 }  // This is for the prover, which can't follow `ln`.
}
