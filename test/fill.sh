#!/bin/sh
# Measures filling's time and memory on maps of 16 million cells. slow/fill.sh uses the real size.
set -eu

stet build checks/fill.stet -o tmp/check-fill
tmp/check-fill 4000
