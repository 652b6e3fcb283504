#!/bin/sh
# Proves a user's program whose own claims rely on the package's. That proves the package again, for
# the user's type of item and without the files in proofs/found/.
#
# Usage: test/relying.sh [TYPE [FLAG_FOR_PROVE]]
set -eu

package=$PWD
work=$(mktemp -d)
trap 'rm -rf "$work"' EXIT
stet new "$work/menu" tool empty
cd "$work/menu"
stet add "$package" local/shortlist

cat > src/main.stet <<END
import local/shortlist { Learner, Pin, Showing }

pub type Topic = billing | page(Int) | search(Text)
pub type Action = cut | paste | undo
pub data Article { id: Int, language: Text }
type Item = ${1:-Topic}

fn menu(edit learner: Learner<Item>, eligible: [Item], pins: [Pin<Item>]) -> Showing<Item> {
  claim never panics
  claim if succeeds { every item in result.items { eligible.has(item) } }

  learner.show(eligible, pins)
}

fn report(edit learner: Learner<Item>, showing: Showing<Item>, chosen: Int) {
  claim never panics
  claim every position, item in showing.items {
    position <= chosen or learner.tally(item) == (old learner).tally(item)
  }

  learner.record(showing, chosen)
}

fn close_panel(edit learner: Learner<Item>, showing: Showing<Item>, chosen: Int?, seen: Int) {
  claim never panics
  claim every position, item in showing.items {
    position < seen or learner.tally(item) == (old learner).tally(item)
  }

  learner.record_seen(showing, chosen, seen)
}

fn refresh(edit learner: Learner<Item>, memory: Int) {
  claim never panics
  claim if succeeds {
    every item: Item { learner.tally(item).chosen + learner.tally(item).passed_over <= memory }
  }

  learner.set_memory(memory)
  learner.fade()
}

fn main() {
  var learner = Learner<Item>.new(3)
  showing = menu(edit learner, [], [])
  report(edit learner, showing, 0)
  close_panel(edit learner, showing, none, 0)
  refresh(edit learner, 200)
}
END

stet prove --thorough ${2:-}
