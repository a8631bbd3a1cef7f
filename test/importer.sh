#!/bin/sh
# Builds the README's example in a project of its own, with a measure of its own. That project has
# to pass `stet prove` with no proof text, which a `proved require` in this package could prevent.
set -eu
package=$PWD
project=$(mktemp -d)
trap 'rm -rf "$project"' EXIT
cd "$project"
stet new . tool empty
stet add "$package" local/texttable

# Prints the README's first block in a language.
block() { awk -v start="\`\`\`$1" 'inside && /^```/ { exit } inside; $0 == start { inside = 1 }' "$package/README.md"; }

block stet > src/main.stet
block text > expected.txt
stet run > printed.txt
diff expected.txt printed.txt

block stet | sed 's/max_width: 32,/max_width: 32, measure: code_points,/' > src/main.stet
echo 'fn code_points(character: Str) -> Int { character.char_count() }' >> src/main.stet
stet prove
