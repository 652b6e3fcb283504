// The simulated people that the tests and the measurements share.
//
// Each reads a list from the top, and chooses the first item that suits. An item is an index into
// `appeals`, and suits with that chance. All of the items are eligible.
import random
import shortlist { Learner, Pin }

// Twenty appeals that rise evenly, from 2% to 40% or from 0.1% to 2%. The best come last, where
// ties don't help.
pub const common_appeals = List.filled_by(20, item => 0.02 * F64(item + 1))
pub const rare_appeals = List.filled_by(20, item => 0.001 * F64(item + 1))

pub type Visitors {
  pub readonly appeals: List<F64>,
  pub readonly items: List<Int>,
  rng: random.Rng,
}

// The list that one person was shown, and the position that they chose.
pub data Visit { list: List<Int>, chosen: Int? }

pub fn Visitors.new(appeals: [F64], seed: Int) -> Visitors {
  Visitors { appeals, items: List.filled_by(appeals.size, item => item), rng: random.new(seed) }
}

pub fn Visitors.change_appeal(edit self, item: Int, appeal: F64) { @appeals[item] = appeal }

// Returns the position that the next person chooses, if any.
pub fn Visitors.choose(edit self, list: [Int]) -> Int? {
  list.find_where(item => @rng.chance(@appeals[item]))
}

// Returns how many items the next person would look at, if half of all people gave up after each.
pub fn Visitors.attention_span(edit self, list: [Int]) -> Int {
  var seen = 1
  while seen < list.size and @rng.chance(0.5) { seen += 1 }
  seen
}

// Shows the next person a list, and reports their choice at once.
pub fn Visitors.visit(edit self, edit learner: Learner<Int>, pins: [Pin<Int>] = []) -> Visit {
  showing = learner.show(@items, pins)
  chosen = @choose(showing.items)
  learner.record(showing, chosen)
  Visit { list: showing.items, chosen }
}

// Makes this many visits, and returns them.
pub fn Visitors.visits(edit self, edit learner: Learner<Int>, count: Int) -> List<Visit> {
  var visits = List<Visit>()
  for _ in 0..count { visits.push(@visit(edit learner)) }
  visits
}

// Makes this many visits, just for the learner to learn from.
pub fn Visitors.teach(edit self, edit learner: Learner<Int>, count: Int) {
  for _ in 0..count { _ = @visit(edit learner) }
}
