#!/bin/sh
# Builds and runs each example in README.md, and checks that it prints what its comments say.
set -e
. test/kit.sh

new_tool
all=$(examples '')
for example in $all; do
  cp "$example" src/main.stet
  expected=$(sed -n 's|.*// This prints "\(.*\)"\.$|\1|p' src/main.stet)
  [ -n "$expected" ] || { echo "README.md's ${example##*/} doesn't say what it prints"; exit 1; }
  prints "$expected" src/main.stet
done
