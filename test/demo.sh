#!/bin/sh
# Runs the README's example as it's written, and checks that it prints what the README shows.
set -eu

project=$(dirname "$0")/..
cp -R "$project/demo" .
ln -s "$PROGRAM" bumped
sed -n 's/^    //p' "$project/README.md" > shown
grep '^\$ bumped ' shown > commands
while read -r prompt command; do
  echo "$prompt $command"
  PATH=$PWD:$PATH sh -c "$command"
done < commands > printed
diff shown printed
