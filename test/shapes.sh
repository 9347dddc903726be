#!/bin/sh
# Planning a few thousand terms has to take seconds, and not minutes, whatever their shape. The limit
# is on processor time, over all cores, so a busy machine doesn't affect it.
set -e
stet build tests/programs/shapes.stet -o tmp/shapes
ulimit -t 30
for kind in scattered products; do
  for variables in 1 2 3 30 500 4000; do
    for degree in 1 30 4000; do
      echo "$kind, in $variables variables, of degree $degree"
      tmp/shapes $kind $variables $degree
    done
  done
done
