#!/bin/sh
# Runs checks/compare.stet as an optimized build, since only that has the vector code. The second
# build is what a processor without AVX-512 runs.
set -eu

stet build checks/compare.stet -o tmp/check-compare
tmp/check-compare
stet build checks/compare.stet --no-avx512 -o tmp/check-compare-narrow
tmp/check-compare-narrow
