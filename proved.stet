// Laws that compare several calls. None of this is compiled.

import bytes
import json
import ./shortlist { Learner, Showing }

// Only an item's tally and the number of reports decide its estimate, along with the memory and the
// item's wait if there's a memory. What a report does to those is claimed by `record` and
// `record_seen`.
pub proof fn equal_inputs_give_equal_estimates(
  one: Learner<Text>,
  other: Learner<Text>,
  a: Text,
  b: Text,
) {
  require one.reports == other.reports and one.tally(a) == other.tally(b)
  require one.memory == other.memory and (one.memory is none or one.wait(a) == other.wait(b))
  claim one.optimistic_appeal(a) == other.optimistic_appeal(b)
}

// With no memory, waiting counts for nothing.
pub proof fn no_memory_means_no_widening(learner: Learner<Text>, item: Text) {
  require learner.memory is none
  claim learner.optimistic_appeal(item) == learner.tally(item).optimistic_appeal(learner.reports)
}

// A showing that's saved until the choice is known comes back as the list that was shown.
pub proof fn a_showing_reads_back(showing: Showing<Text>) {
  claim json.try_decode<Showing<Text>>(json.encode(showing)) == showing
  claim bytes.try_decode<Showing<Text>>(bytes.encode(showing)) == showing
}

// Nothing that was learned is lost by saving it.
pub proof fn a_learner_reads_back(learner: Learner<Text>) {
  claim json.try_decode<Learner<Text>>(json.encode(learner)) == learner
  claim bytes.try_decode<Learner<Text>>(bytes.encode(learner)) == learner
}
