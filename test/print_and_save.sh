#!/bin/sh
# The built program prints and saves the same plate, for the seeds at both ends of the range too.
set -eu

for seed in 0 7 -9223372036854775808 9223372036854775807; do
  "$PROGRAM" "$seed" > printed.svg
  "$PROGRAM" "$seed" --out saved.svg
  cmp printed.svg saved.svg
  grep -qF -- "SURVEY NO. $seed<" saved.svg
done
