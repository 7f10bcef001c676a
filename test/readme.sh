#!/bin/sh
# Builds and runs the example in README.md, and checks that it prints what its comment says.
set -e
. test/app.sh

sed -n '/^```stet$/,/^```$/p' "$package/README.md" | sed '/^```/d' > src/main.stet
expected=$(sed -n 's|.*// This prints "\(.*\)"\.$|\1|p' src/main.stet)
[ -n "$expected" ] || { echo "README.md has no example that says what it prints"; exit 1; }

stet build > log 2>&1 || { cat log; exit 1; }
expect_output "$expected"
