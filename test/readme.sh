#!/bin/sh
# Runs README.md's first program as a newcomer would, and compares its output with what's shown there.
set -eu

package=$PWD
work=$(mktemp -d)
trap 'rm -rf "$work"' EXIT
stet new "$work/menu" tool empty
cd "$work/menu"
stet add "$package" local/shortlist

# Prints README.md's first block in this language.
block() { sed -n "/^\`\`\`$1\$/,/^\`\`\`\$/ { /^\`\`\`\$/q; /^\`\`\`/!p; }" "$package/README.md"; }

block stet > src/main.stet
block text > "$work/shown"
stet run > "$work/printed"
diff "$work/shown" "$work/printed"
