#!/bin/sh
# Only a built program uses real threads and vector instructions. The expected answers are those of
# the plain planner and evaluator, which use neither.
set -e
stet build bench/load.stet -o tmp/load
tmp/load 1 > tmp/load.out
diff test/load.expected tmp/load.out
