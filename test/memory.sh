#!/bin/sh
# Measures the index's memory, and what building it takes, on square and narrow maps.
set -eu

stet build checks/memory.stet -o tmp/check-memory
tmp/check-memory valley 12000 12000 5
tmp/check-memory static 12000 12000 10
tmp/check-memory hollows 12000 12000 10
tmp/check-memory level 12000 12000 5
tmp/check-memory static 1 5000000 5
tmp/check-memory ramp 5000000 1 5
tmp/check-memory ramp 33 2500000 5
