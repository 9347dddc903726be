#!/bin/sh
# Several hundred terms with a dozen sums have to take about a second at most, and so do high powers.
# The limit is on processor time, over all cores, so a busy machine doesn't affect it. The program
# limits its own memory.
set -e
stet build bench/sums.stet -o tmp/sums
ulimit -t 3
for name in long-square many-squares in-sphere power determinant robot fit products high-degree \
  long-terms fourth-powers springs most-squares; do
  tmp/sums $name
done

ulimit -t 1
tmp/sums sixtieth
tmp/sums billions
