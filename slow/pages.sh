#!/bin/sh
# Times the largest tables in pages of an ordinary height. Run it from the project's top.
set -eu
stet build test/large.stet -o tmp/large
tmp/large 1000000 60
