#!/bin/sh
# Runs test/relying.sh for each shape of item, with no cache. It takes several minutes. Run it from
# the package's folder after a change to a proof, or to the code that makes a list.
set -u

status=0
for type in Text Int Action Topic Article '(Text, Int)' 'Int?' 'List<Text>' '[u8; 16]'; do
  if output=$(test/relying.sh "$type" --fresh 2>&1); then
    echo "$type: passed"
  else
    printf '%s: FAILED\n%s\n' "$type" "$output"
    status=1
  fi
done

exit $status
