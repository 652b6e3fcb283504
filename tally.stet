// What's known about one item, and how appealing it may be.

// Counts the times that people reached an item. A showing in which they stopped above it isn't
// here.
pub data Tally { chosen: Size = 0, passed_over: Size = 0 }

// Returns the highest chance of being chosen, once reached, that the tally leaves plausible. That's
// the top of its Wilson score interval, from 0 to 1, and it's 1 for an item that nobody has
// reached.
//
// The interval widens slowly with `reports`, the number of showings that have been reported on, so
// an item that had an unlucky start gets another try.
pub fn Tally.optimistic_appeal(self, reports: Size) -> F64 {
  claim result <= 1.0  // So it isn't NaN, and any two estimates can be compared.
  claim if @passed_over == 0 { result == 1.0 }

  if @passed_over == 0 { return 1.0 }  // The formula gives this too, but for rounding.

  chosen = F64(@chosen)
  reached = chosen + F64(@passed_over)
  z_squared = F64(reports + 2).ln()
  variance = chosen * F64(@passed_over) / reached
  margin = (z_squared * (variance + z_squared / 4.0)).sqrt()
  estimate = (chosen + z_squared / 2.0 + margin) / (reached + z_squared)
  if estimate < 1.0 { estimate } else { 1.0 }  // With huge counts, rounding can take it past 1.
}
