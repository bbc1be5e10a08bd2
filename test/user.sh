#!/bin/sh
# Uses the package as README.md says to, from a new program outside the project. The command, the
# examples and what they print are all read from README.md. Any arguments are a stet command to use
# in place of `build`.
set -eu

[ $# -gt 0 ] || set -- build
package=$PWD
program=$(mktemp -d)
trap 'rm -rf "$program"' EXIT
cd "$program"

stet new . tool empty --name user
name=$(sed -n 's/.*`stet add PATH\/TO\/THIS\/FOLDER \([^`]*\)`.*/\1/p' "$package/README.md")
stet add "$package" "$name"

awk '/^```/ { inside = ($0 == "```stet"); n += inside; next } inside { print > ("example-" n) }' \
  "$package/README.md"
for example in example-*; do
  mv "$example" src/main.stet
  sed -n 's|.*Console\.print(.*// ||p' src/main.stet > expected
  stet "$@" -o tmp/example
  tmp/example > printed
  diff expected printed
done

sed "s|^import uphill|import $name|" "$package/checks/calls.stet" > src/main.stet
stet "$@" -o tmp/calls
tmp/calls

# The package's tests come with it too, but nothing above compiles them.
if grep -rn '^import /' deps; then
  echo "A package's files have to import each other by relative paths." >&2
  exit 1
fi
