#!/bin/sh
# A seed, level and paper give the same two plates as in earlier releases, byte for byte.
#
# Record a new checksum only for a change that's meant to redraw the plates, and only while
# src/survey.tests and src/blotting.tests still pass, since they show that the puzzles themselves
# are the same.
set -eu

check() {
  expected=$1
  shift
  for seed in $(seq -10 89) -9223372036854775808 9223372036854775807; do
    "$PROGRAM" "$seed" "$@"
  done > plates.svg

  found=$(cksum < plates.svg)
  if [ "$found" != "$expected" ]; then
    echo "what 'SEED $*' prints has changed: its checksum is $found, and was $expected"
    exit 1
  fi
}

check "1097599232 19183727"
check "4283223955 24433985" --answer
check "3168653544 20084593" --level medium
check "664664480 20509066" --level hard
check "1117090270 24737337" --level hard --answer

check "3634519864 19192193" --paper a4
check "649812715 24454227" --paper a4 --answer
check "1766233599 20093059" --paper a4 --level medium
check "2115907193 20517532" --paper a4 --level hard
check "3408886260 24757769" --paper a4 --level hard --answer
