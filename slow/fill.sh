#!/bin/sh
# Measures filling's time and memory on maps of 15,000 by 15,000 cells. That takes about five
# minutes and 6 GB. Run this from the project's top after any change to fill/.
set -eu

stet build checks/fill.stet -o tmp/check-fill-slow
tmp/check-fill-slow 15000
