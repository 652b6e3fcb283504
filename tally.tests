fn appeal(chosen: Size, passed_over: Size, reports: Size) -> F64 {
  Tally { chosen, passed_over }.optimistic_appeal(reports)
}

test "an item that nobody has reached gets the benefit of the doubt" (reports: Size) {
  expect appeal(0, 0, reports) == 1.0
}

// After 53 reports z is just over 2, and for z = 2, 20 of 100 has a Wilson bound of 0.2908.
expect (appeal(20, 80, 53) - 0.2908).abs() < 0.0002

test "of two items that are chosen equally often, the less known ranks higher" {
  expect appeal(1, 4, 1000) > appeal(10, 40, 1000)
  expect appeal(10, 40, 1000) > appeal(100, 400, 1000)
}

test "an item that was written off gains on a well-known one as reports come in" {
  expect appeal(0, 20, 100) < appeal(2500, 7500, 100)
  expect appeal(0, 20, 10_000) > appeal(2500, 7500, 10_000)
}

test "the estimate lies between the rate so far and 1" (chosen: u32, passed: u32, reports: u32) {
  estimate = appeal(chosen, passed, reports)
  expect 0.0 < estimate <= 1.0
  if passed > 0 { expect estimate > F64(chosen) / (F64(chosen) + F64(passed)) }
}

test "a pick never hurts, and a pass always does" (chosen: u16, passed: u16, reports: u32) {
  before = appeal(chosen, passed, reports)
  expect appeal(Int(chosen) + 1, passed, reports) >= before
  expect appeal(chosen, Int(passed) + 1, reports) < before
}

type Count = Int where 0 <= it <= (1 << 56) - 100

test "nothing but a pass lowers an estimate" (chosen: Count, passed: Size, reports: Count) {
  for more in 0..100 {
    expect appeal(chosen, passed, reports + more + 1) >= appeal(chosen, passed, reports + more)
    expect appeal(chosen + more + 1, passed, reports) >= appeal(chosen + more, passed, reports)
  }
}

test "rounding doesn't lift a huge tally above an item that nobody has reached" {
  expect appeal(72_057_594_037_927_925, 6, 18_887_325_950_645_849) == 1.0
}

test "rounding doesn't mark down an item that a report didn't reach" {
  expect appeal(16_374, 1, 1_049_549_322) >= appeal(16_374, 1, 1_049_549_321)
}

// The Wilson bound is the chance that puts the rate so far exactly z standard errors below it.
test "the estimate solves Wilson's equation" (chosen: u16, passed: u16, reports: Size) {
  reached = F64(chosen) + F64(passed) + 1.0
  estimate = appeal(chosen, Int(passed) + 1, reports)
  z_squared = (F64(reports) + 2.0).ln()
  standard_error = (estimate * (1.0 - estimate) / reached).sqrt()
  expect (estimate - z_squared.sqrt() * standard_error - F64(chosen) / reached).abs() < 1e-9
}

test "any counts that can be loaded give an estimate" (chosen: Size, passed: Size, reports: Size) {
  estimate = appeal(chosen, passed, reports)
  expect 0.0 < estimate <= 1.0
  if passed > chosen { expect estimate < 1.0 }
}

fn is_no_worse_halved(chosen: Size, passed_over: Size, reports: Size) -> Bool {
  Tally { chosen, passed_over }.halved().optimistic_appeal(reports)
    >= appeal(chosen, passed_over, reports)
}

test "halving never lowers an estimate" (chosen: Size, passed: Size, reports: Size) {
  expect is_no_worse_halved(chosen, passed, reports)
}

test "widening never lowers an estimate, and nor does a pick or halving at any width" (
  chosen: Count,
  passed_over: Size,
  reports: Size,
  wait: Size,
) {
  tally = Tally { chosen, passed_over }
  widening = 1.0 + F64(wait) / 10.0
  estimate = tally.widened_appeal(reports, widening)
  expect estimate >= tally.optimistic_appeal(reports)
  expect tally.widened_appeal(reports, 1.0 + F64(wait + 1) / 10.0) >= estimate
  expect Tally { chosen: chosen + 1, passed_over }.widened_appeal(reports, widening) >= estimate
  expect tally.halved().widened_appeal(reports, widening) >= estimate
}

// Small counts are rounded most by halving, and those past 2^53 by becoming floats.
test "halving doesn't lower the estimate for small counts, or those near a power of two" {
  reports = each(0, 1000, 1 << 56)
  var counts = List.filled_by(100, count => count)
  for power in 7..=56 {
    for offset in -3..=3 { counts.push_unique(min((1 << power) + offset, 1 << 56)) }
  }

  for chosen in counts {
    for passed in counts { expect is_no_worse_halved(chosen, passed, reports) }
  }
}
