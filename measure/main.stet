// Prints the table in measure/README.md of how a memory and fading help a learner to follow a
// change of tastes.
import shortlist { Learner }
import ./visitors { Visitors, common_appeals }

const runs = 200
const visits_before = 10_000
const visits_after = 20_000

// These are items, by their appeal at the start.
const worst = 0
const best = 19
const best_four = [16, 17, 18, 19]

data Policy { memory: Int? = none, fade_every: Int? = none }

type Panel { learner: Learner<Int>, fade_every: Int?, visitors: Visitors }

// The times are in visits, from when the best and worst items swap their appeal. The shares are of
// the last half of the visits before that.
data Outcome { time_to_drop: Int, time_to_find: Int, share_picked: F64, share_changed: F64 }

// Returns the lists that the visitors saw.
fn Panel.serve(edit self, visits: Int) -> List<List<Int>> {
  var lists = List<List<Int>>()
  for _ in 0..visits {
    lists.push(@visitors.visit(edit @learner).list)

    // Tastes change midway between two fades.
    if @fade_every is some(period) and @learner.reports % period == period / 2 { @learner.fade() }
  }

  lists
}

fn Panel.swap_best_and_worst(edit self) {
  @visitors.change_appeal(worst, common_appeals[best])
  @visitors.change_appeal(best, common_appeals[worst])
}

fn Policy.panel(self, seed: Int) -> Panel {
  var learner = Learner<Int>.new(size: 4)
  learner.set_memory(@memory)
  Panel { learner, fade_every: @fade_every, visitors: Visitors.new(common_appeals, seed) }
}

fn Policy.run(self, seed: Int) -> Outcome {
  var panel = @panel(seed)
  _ = panel.serve(visits_before / 2)
  steady = panel.serve(visits_before / 2)
  panel.swap_best_and_worst()
  after = panel.serve(visits_after)

  Outcome {
    time_to_drop: after.find_where(list => list[0] != best) else visits_after,
    time_to_find: time_to_lead(after, worst) else visits_after,
    share_picked: steady.sum(list => chance_of_a_pick(list)) / F64(steady.size),
    share_changed: share_changed(steady),
  }
}

// Any little-known item may top a few lists on trial, so this looks for 50 in a row.
fn time_to_lead(lists: [List<Int>], item: Int) -> Int? {
  var start = 0
  for at, list in lists {
    if list[0] != item { start = at + 1 }
    if at + 1 - start == 50 { return start }
  }

  none
}

fn share_changed(lists: [List<Int>]) -> F64 {
  var changes = 0
  for at in 1..lists.size { changes += Int(lists[at] != lists[at - 1]) }
  F64(changes) / F64(lists.size - 1)
}

fn chance_of_a_pick(list: [Int]) -> F64 {
  var missed = 1.0
  for item in list { missed *= 1.0 - common_appeals[item] }
  1.0 - missed
}

fn mean(outcomes: [Outcome], value: fn(Outcome) -> F64) -> F64 {
  outcomes.sum(outcome => value(outcome)) / F64(outcomes.size)
}

fn Policy.row(self) -> Text {
  outcomes = List.filled_by(runs, seed => @run(seed))
  cells: List<Text> = [
    @memory.map(memory => memory.with_commas()) else "none",
    @fade_every.map(period => period.with_commas()) else "never",
    mean(outcomes, run => F64(run.time_to_drop)).to_fixed(0),
    mean(outcomes, run => F64(run.time_to_find)).to_fixed(0),
    "{outcomes.count(run => run.time_to_find == visits_after)}",
    mean(outcomes, run => 100.0 * run.share_picked).to_fixed(1) + "%",
    mean(outcomes, run => 100.0 * run.share_changed).to_fixed(0) + "%",
  ]

  "| {cells.join(" | ")} |"
}

// Returns the percentage of lists that change in each 500 visits that follow a single fade.
fn changes_after_a_fade() -> List<Int> {
  var totals = List.filled(6, 0.0)
  for seed in 0..runs {
    var panel = Policy {}.panel(seed)
    _ = panel.serve(visits_before)
    panel.learner.fade()
    for edit total in totals { total += share_changed(panel.serve(500)) }
  }

  totals.map(total => (100.0 * total / F64(runs)).round().to_int() else panic("a share is finite"))
}

fn main() {
  policies = [
    Policy {},
    Policy { memory: 50 },
    Policy { memory: 200 },
    Policy { memory: 1000 },
    Policy { fade_every: 200 },
    Policy { fade_every: 1000 },
    Policy { fade_every: 5000 },
    Policy { memory: 200, fade_every: 1000 },
    Policy { memory: 200, fade_every: 5000 },
  ]

  for policy in policies { Console.print(policy.row()) }
  Console.print("The best list: {(100.0 * chance_of_a_pick(best_four)).to_fixed(1)}%")
  Console.print("Lists that change after one fade, in %: {changes_after_a_fade()}")
}
