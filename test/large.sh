#!/bin/sh
# Runs checks/large.stet as an optimized build, since only that has the vector code.
set -eu

stet build checks/large.stet -o tmp/check-large
tmp/check-large
