#!/bin/sh
# Adds the package to a new program, as a user would, and releases that program.
set -eu

package=$PWD
work=$(mktemp -d)
trap 'rm -rf "$work"' EXIT
stet new "$work/menu" tool empty
cd "$work/menu"
stet add "$package" local/shortlist

cat > src/main.stet <<'END'
import local/shortlist { Learner, Pin }

type Topic = billing | page(Int) | search(Text)

fn does_a_pick_rise<Item: Key + Owned + Copy>(first: Item, second: Item) -> Bool {
  var learner = Learner<Item>.new(2)
  showing = learner.show([second, first], [Pin<Item> { item: first, position: 0 }])
  learner.record(showing, chosen: 1)
  learner.forget(second)
  learner.show_after(showing, [first, second]).items == [second, first]
}

fn main() {
  Console.print("{does_a_pick_rise<Topic>(:billing, :page(2))}")
}
END

stet release
test "$(out/main)" = true
