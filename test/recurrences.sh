#!/bin/sh
# Fifty steps of a recurrence have to take seconds to plan, expand and keep, however they build on
# one another. The limit is on processor time, over all cores, and each run plans in two types.
set -e
stet build tests/programs/recurrences.stet -o tmp/recurrences
ulimit -t 30
for seed in 1 2 3 4 5 6 7 8 9 10 11 12; do
  tmp/recurrences $seed
done
