#!/bin/sh
# Shows that a program that has `must not panic` can print a problem or a refusal. Its proof doesn't
# get the package's claims, so any guard in that code has to follow from the types alone.
set -e
. test/kit.sh

new_tool
cat > src/main.stet <<'PROGRAM'
must not panic

import acme/baseline { Meter }
import acme/baseline/season { Refusal }
import time { Date }

fn main() {
  date = Date { year: 2026, month: 7, day: 22 }
  Console.print("{Meter.of([]).reading(date, 3)}" catch problem { "{problem}" })
  Console.print("{Refusal.events_overlap(date, 3)}")
}
PROGRAM
quietly stet prove
