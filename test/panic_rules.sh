#!/bin/sh
# Checks what README.md says of the rules about panics that a user's program can be released with.
set -eu

package=$PWD
work=$(mktemp -d)
trap 'rm -rf "$work"' EXIT
stet new "$work/menu" tool empty
cd "$work/menu"
stet add "$package" local/shortlist

# Releases a program that shows and records, with a line at its top and one at the top of its main.
release() {
  cat > src/main.stet <<END
$1
import local/shortlist { Learner }

fn main() {
  $2
  var learner = Learner<Text>.new(2)
  showing = learner.show(["a", "b"])
  learner.record(showing, chosen: 1)
  learner.record_seen(showing, chosen: none, seen: 0)
  Console.print(learner.show_after(showing, ["a", "b"]).items.join(", "))
}
END
  stet fmt
  stet release
}

release 'must only panic explicitly' ''
release '' 'claim never panics'

if release 'must not panic' '' > "$work/refusal" 2>&1; then
  echo 'A program that says `must not panic` was released, so take that limit out of README.md.'
  exit 1
fi

grep '`show` may panic' "$work/refusal"
grep '`record` may panic' "$work/refusal"
