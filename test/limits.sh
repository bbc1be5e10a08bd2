#!/bin/sh
# Runs checks/limits.stet as an optimized build. Its largest map has 2^32 - 1 cells.
set -eu

stet build checks/limits.stet -o tmp/check-limits
tmp/check-limits
