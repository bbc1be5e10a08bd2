#!/bin/sh
# Runs checks/spots.stet as an optimized build, since it times 10,000 spots on full-size maps.
set -eu

stet build checks/spots.stet -o tmp/check-spots
tmp/check-spots
