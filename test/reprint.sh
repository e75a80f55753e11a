#!/bin/sh
# A seed gives the same two plates as in earlier releases, byte for byte.
#
# Record a new checksum only for a change that's meant to redraw the plates, and only while
# src/survey.tests still passes, since that shows that the puzzles themselves are the same.
set -eu

check() {
  expected=$1
  shift
  for seed in $(seq -10 89) -9223372036854775808 9223372036854775807; do
    "$PROGRAM" "$seed" "$@"
  done > plates.svg

  found=$(cksum < plates.svg)
  if [ "$found" != "$expected" ]; then
    echo "what 'SEED $*' prints has changed: its checksum is $found, and was $expected"
    exit 1
  fi
}

check "1097599232 19183727"
check "4283223955 24433985" --answer
