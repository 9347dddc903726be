#!/bin/sh
# Planning a few thousand terms has to take seconds, and not minutes, whatever their shape. The limit
# is on processor time, over all cores, so a busy machine doesn't affect it.
set -e
stet build bench/shapes.stet -o tmp/shapes
ulimit -t 30
tmp/shapes products 4000 1
