// Laws that compare several calls. None of this is compiled.

import ./shortlist { Learner }

// Only an item's tally and the number of reports decide its estimate. So an item that sits below
// the choice fares just as it would have if it hadn't been shown.
pub proof fn being_shown_costs_nothing(one: Learner<Text>, other: Learner<Text>, a: Text, b: Text) {
  require one.reports == other.reports and one.tally(a) == other.tally(b)
  claim one.optimistic_appeal(a) == other.optimistic_appeal(b)
}
