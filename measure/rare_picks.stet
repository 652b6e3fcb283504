// Prints the table in measure/README.md of how a memory does when picks are rare.
import shortlist { Learner }
import ./visitors { Visit, Visitors, rare_appeals }

const runs = 20

// Makes this many visits, and returns the percentage that `counts` is true of.
fn percentage(
  edit visitors: Visitors,
  edit learner: Learner<Int>,
  visits: Int,
  counts: fn(Visit) -> Bool,
) -> F64 {
  var total = 0
  for _ in 0..visits { total += Int(counts(visitors.visit(edit learner))) }
  100.0 * F64(total) / F64(visits)
}

fn late_picks(memory: Int?, seed: Int) -> F64 {
  var learner = Learner<Int>.new(size: 4), visitors = Visitors.new(rare_appeals, seed)
  learner.set_memory(memory)
  visitors.teach(edit learner, 50_000)
  percentage(edit visitors, edit learner, 50_000, visit => visit.chosen is not none)
}

// Item 0 is a favorite for a while, and then nobody wants it. Item 1 is rarely picked.
fn stale_on_top(memory: Int?, seed: Int) -> F64 {
  var learner = Learner<Int>.new(size: 2), visitors = Visitors.new([0.4, 0.002], seed)
  learner.set_memory(memory)
  visitors.teach(edit learner, 1000)
  visitors.change_appeal(0, 0.0)
  visitors.teach(edit learner, 400_000)
  percentage(edit visitors, edit learner, 100_000, visit => visit.list[0] == 0)
}

fn mean<E>(run: fn(Int) -> F64 fails E) -> F64 {
  List.filled_by(runs, seed => run(seed)).sum() / F64(runs)
}

fn main() {
  memories: List<Int?> = [none, 200, 1000, 5000]
  for memory in memories {
    name = memory.map(limit => limit.with_commas()) else "none"
    picks = mean(seed => late_picks(memory, seed)).to_fixed(1)
    stale = mean(seed => stale_on_top(memory, seed)).to_fixed(0)
    Console.print("| {name} | {picks}% | {stale}% |")
  }
}
