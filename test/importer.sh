#!/bin/sh
# Builds the README's examples in a project of their own, with its own measure. That project has
# to pass `stet prove` with no proof text, which a `proved require` in this package could prevent.
set -eu
package=$PWD
project=$(mktemp -d)
trap 'rm -rf "$project"' EXIT
cd "$project"
stet new . tool empty
stet add "$package" local/texttable

# Prints the README's nth block in a language.
block() {
  awk -v start="\`\`\`$1" -v nth="$2" \
    'inside && /^```/ { exit } inside; $0 == start && ++seen == nth { inside = 1 }' "$package/README.md"
}

for example in 1 2; do
  block stet $example > src/main.stet
  block text $example > expected.txt
  stet run > printed.txt
  diff expected.txt printed.txt
done

# This is the paged example.
stet prove

# The third block is a measure for the first example, under which its strokes are 2 wide.
block stet 1 | sed 's/max_width: 32,/max_width: 32, measure: east_asian,/' > src/main.stet
block stet 3 >> src/main.stet
stet run > printed.txt
test "$(head -n 1 printed.txt)" = '┌────────┬─────┐'

block stet 1 | sed 's/max_width: 32,/max_width: 32, measure: code_points,/' > src/main.stet
echo 'fn code_points(character: Str) -> Int { character.char_count() }' >> src/main.stet
stet prove
