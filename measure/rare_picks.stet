// Prints the README's table, of how a memory does when picks are rare.
import random
import shortlist { Learner }

const runs = 20

// Returns the percentage of visits that `counts` is true of, given the list and the choice. Each
// item is an index into `appeals`.
fn serve(
  edit learner: Learner<Int>,
  appeals: [F64],
  visits: Int,
  edit rng: random.Rng,
  counts: fn([Int], Int?) -> Bool,
) -> F64 {
  items = List.filled_by(appeals.size, item => item)
  var total = 0
  for _ in 0..visits {
    showing = learner.show(items)
    chosen = showing.items.find_where(item => rng.chance(appeals[item]))
    learner.record(showing, chosen)
    total += Int(counts(showing.items, chosen))
  }

  100.0 * F64(total) / F64(visits)
}

// Twenty items have steady appeals of 0.1% to 2%.
fn late_picks(memory: Int?, seed: Int) -> F64 {
  var learner = Learner<Int>.new(size: 4), rng = random.new(seed)
  learner.set_memory(memory)
  appeals = List.filled_by(20, item => 0.001 * F64(item + 1))
  _ = serve(edit learner, appeals, 50_000, edit rng, (_, _) => false)
  serve(edit learner, appeals, 50_000, edit rng, (_, chosen) => chosen is not none)
}

// Item 0 is a favorite for a while, and then nobody wants it. Item 1 is rarely picked.
fn stale_on_top(memory: Int?, seed: Int) -> F64 {
  var learner = Learner<Int>.new(size: 2), rng = random.new(seed)
  learner.set_memory(memory)
  _ = serve(edit learner, [0.4, 0.002], 1000, edit rng, (_, _) => false)
  _ = serve(edit learner, [0.0, 0.002], 400_000, edit rng, (_, _) => false)
  serve(edit learner, [0.0, 0.002], 100_000, edit rng, (list, _) => list[0] == 0)
}

fn mean<E>(run: fn(Int) -> F64 fails E) -> F64 {
  List.filled_by(runs, seed => run(seed)).sum() / F64(runs)
}

fn main() {
  memories: List<Int?> = [none, 200, 1000, 5000]
  for memory in memories {
    name = memory.map(limit => limit.with_commas()) else "none"
    picks = mean(seed => late_picks(memory, seed)).to_fixed(1)
    stale = mean(seed => stale_on_top(memory, seed)).to_fixed(0)
    Console.print("| {name} | {picks}% | {stale}% |")
  }
}
