#!/bin/sh
# Runs checks/speed.stet as an optimized build, since it compares times.
set -eu

stet build checks/speed.stet -o tmp/check-speed
tmp/check-speed
