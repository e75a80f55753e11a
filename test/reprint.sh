#!/bin/sh
# A seed, level and paper give the same two plates as in earlier releases, byte for byte.
#
# Record a new checksum only for a change that's meant to redraw the plates, and only while
# src/survey.tests and src/blotting.tests still pass, since they show that the puzzles themselves
# are the same.
set -eu

check() {
  expected=$1
  shift
  for seed in $(seq -10 89) -9223372036854775808 9223372036854775807; do
    "$PROGRAM" "$seed" "$@"
  done > plates.svg

  found=$(cksum < plates.svg)
  if [ "$found" != "$expected" ]; then
    echo "what 'SEED $*' prints has changed: its checksum is $found, and was $expected"
    exit 1
  fi
}

check "1682659235 19192193"
check "1106833216 24442451" --answer
check "1956936525 20093059" --level medium
check "3372480890 20517532" --level hard
check "1921090744 24745803" --level hard --answer

check "965050078 19200659" --paper a4
check "597474983 24462693" --paper a4 --answer
check "2945801470 20101525" --paper a4 --level medium
check "2616644360 20525998" --paper a4 --level hard
check "4133239523 24766235" --paper a4 --level hard --answer
