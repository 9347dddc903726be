#!/bin/sh
# Keeping outputs has to stay quick for thousands of terms or outputs, and for a million positions.
# The limit is on processor time, over all cores, and includes making the whole plans.
set -e
stet build tests/programs/keeping.stet -o tmp/keeping
ulimit -t 15
tmp/keeping
