#!/bin/sh
# Builds and runs each example in README.md, and checks that it prints what its comments say.
set -e
. test/app.sh

awk '/^```$/ { file = "" } file { print > file } /^```stet$/ { file = "example-" ++count }' \
  "$package/README.md"

for example in example-*; do
  cp "$example" src/main.stet
  expected=$(sed -n 's|.*// This prints "\(.*\)"\.$|\1|p' src/main.stet)
  [ -n "$expected" ] || { echo "README.md's $example doesn't say what it prints"; exit 1; }

  stet build > log 2>&1 || { cat log; exit 1; }
  expect_output "$expected"
done
