#!/bin/sh
# Several hundred terms with a dozen sums have to take about a second at most, and so do high powers.
# The limit is on processor time, over all cores, so a busy machine doesn't affect it. The program
# limits its own memory.
set -e
stet build tests/programs/sums.stet -o tmp/sums
ulimit -t 3
for name in long-square 1000-squares-in-xy 20000-squares-in-x in-sphere power determinant robot fit \
  products high-degree long-terms fourth-powers springs; do
  tmp/sums $name
done

ulimit -t 1
tmp/sums sixtieth
tmp/sums billions
