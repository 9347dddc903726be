#!/bin/sh
# The plans and their values have to be the same with AVX-512, with narrower vectors and with none,
# and on any number of cores. A machine without AVX-512, or with few cores, tries fewer cases.
set -e
stet build tests/programs/agreement.stet -o tmp/agreement-widest
stet build tests/programs/agreement.stet --no-avx512 -o tmp/agreement-narrower
stet build tests/programs/agreement.stet --dev -o tmp/agreement-scalar
for build in widest narrower scalar; do
  for cores in 1 2 3 1024; do
    echo "$build, on at most $cores cores"
    tmp/agreement-$build $cores > tmp/agreement.out
    diff test/builds.expected tmp/agreement.out
  done
done
