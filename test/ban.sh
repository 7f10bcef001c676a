#!/bin/sh
# Shows that one line bans the uncapped baseline from the program whose block has it, and that the
# package offers no way around it. Teams rely on this line by itself, so it has to go on working.
set -e
. test/kit.sh

first_line='nobody may use acme/baseline.uncapped'
second_line='nobody may use other opt-outs'
no_ban='may run nothing'
grep -qxF "      $first_line" "$package/README.md" ||
  { echo "README.md should give '$first_line'"; exit 1; }

# Makes $1 the only line in the program's block.
limit() { edit_package sed "/^limits src\/main.stet\$/{n;s|.*|  $1|;}"; }

new_tool
program src/main.stet uncapped_baseline
gets uncapped_baseline src/main.stet

# Either line refuses an uncapped baseline, and lets the capped figures through.
for line in "$first_line" "$second_line"; do
  limit "$line"
  program src/main.stet uncapped_baseline
  refused '^src/main.stet.*over-limits' src/main.stet
  for figure in capped_baseline capped_statement; do
    program src/main.stet $figure
    gets $figure src/main.stet
  done
done

# A function can't hide that it asks for one.
limit "$no_ban"
cat > src/main.stet <<'PROGRAM'
import acme/baseline { Calendar, Event, Meter }

fn hidden(meter: Meter, calendar: Calendar, event: Event) uses nothing {
  _ = baseline.uncapped(meter, calendar, event)
}

fn main() {}
PROGRAM
refused 'missing-uses.*baseline.uncapped' src/main.stet

# The program on standard input calls the private module $1, and can't reach it. It has to build
# against a copy of the source, so that its call is known to be a real one.
is_out_of_reach() {
  cat > "$work/private.stet"
  cp -R deps/acme.baseline src/source
  rm src/source/package.stet
  sed 's|acme/baseline|./source|' "$work/private.stet" > src/main.stet
  prints '' src/main.stet
  rm -r src/source

  cp "$work/private.stet" src/main.stet
  refused "unknown-module.*$1" src/main.stet
}

limit "$first_line"
is_out_of_reach adjustment <<'PROGRAM'
import acme/baseline/src/adjustment { MorningTotals }
fn main() { _ = adjustment.adjust_without_cap(1000, MorningTotals { event_day: 2, chosen_days: 5 }) }
PROGRAM

is_out_of_reach statement <<'PROGRAM'
import acme/baseline/src/meter { Meter }
import acme/baseline/src/statement
fn main() { _ = statement.settle(Meter.of([]), :uncapped, []) }
PROGRAM

# An uncapped statement needs a grant, and a grant doesn't lift the ban.
program src/main.stet uncapped_statement
for line in "$no_ban" "$first_line"; do
  limit "$line"
  refused package-not-granted src/main.stet
done

grant
limit "$no_ban"
gets uncapped_statement src/main.stet
limit "$first_line"
refused 'over-limits.*acme/baseline.uncapped' src/main.stet
limit "$second_line"
refused 'over-limits.*uncapped_season.settle' src/main.stet
