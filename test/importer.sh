#!/bin/sh
# Adds the package to a new program, as a user would, and releases that program.
set -eu

package=$PWD
work=$(mktemp -d)
trap 'rm -rf "$work"' EXIT
stet new "$work/menu" tool empty
cd "$work/menu"
stet add "$package" local/shortlist

cat > src/main.stet <<'END'
import local/shortlist { CountIsFull, Learner, NoSuchPosition, Pin, Showing }

type Topic = billing | page(Int) | search(Text)
data Article { id: Int, language: Text }

// Users' programs list the failures of `record`, so a new one would stop them from compiling.
fn report<Item: Key + Owned + Copy>(edit learner: Learner<Item>, showing: Showing<Item>, chosen: Int?)
    fails NoSuchPosition | CountIsFull {
  learner.record(showing, chosen)
}

fn does_a_pick_rise<Item: Key + Owned + Copy>(first: Item, second: Item) -> Bool {
  var learner = Learner<Item>.new(2)
  showing = learner.show([second, first], [Pin<Item> { item: first, position: 0 }])
  learner.set_memory(10)
  learner.fade()
  report(edit learner, showing, chosen: 1)
  learner.record_seen(showing, chosen: none, seen: 0)
  learner.forget(second)
  learner.show_after(showing, [first, second]).items == [second, first]
}

fn main() {
  answers = [
    does_a_pick_rise<Topic>(:billing, :page(2)),
    does_a_pick_rise(Article { id: 1, language: "en" }, Article { id: 1, language: "fr" }),
    does_a_pick_rise<(Text, Int)>(("page", 1), ("page", 2)),
    does_a_pick_rise<Int?>(none, 1),
    does_a_pick_rise<List<Text>>([], ["file", "open"]),
    does_a_pick_rise<Text>("", "open"),
  ]

  Console.print("{answers.all(answer => answer)}")
}
END

# A proof that's found for one type of item may not be found for another. So a program that makes no
# claims must be left with nothing to prove, and then no type can stop its release.
stet prove > "$work/proved" 2>&1 || { cat "$work/proved"; exit 1; }
if grep '^Proved' "$work/proved"; then
  echo 'The program had to prove claims of the package. Has a pub fn got a `proved require`?'
  exit 1
fi

stet release
test "$(out/main)" = true
