#!/bin/sh
# Runs the README's example as it's written, and checks that it prints what the README shows.
set -eu

project=$(dirname "$0")/..
cp -R "$project/demo" .
bumped() { "$PROGRAM" "$@" > out; }
grep '^    bumped ' "$project/README.md" > commands
. ./commands
sed -n '/^    Take /,/^    This goes by/s/^    //p' "$project/README.md" | diff - out
