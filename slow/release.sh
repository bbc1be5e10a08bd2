#!/bin/sh
# Checks that a program that uses the package can be released. Its release proves many of the
# package's claims again, and without proofs/found/, which `stet add` doesn't copy. That takes
# minutes. Run this from the project's top after any change to index/ or fill/.
set -eu

# This machine's cache may have proofs that a user's machine wouldn't find.
test/user.sh release --fresh
