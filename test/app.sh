# The scripts in this folder source this file. It moves to a new project that has added the package,
# as a user's would, and has helpers to build programs there.

package=$PWD
app=$(mktemp -d)
trap 'rm -rf "$app"' EXIT
cd "$app"
mkdir src
cp "$package/package.stet" .
stet add "$package" acme/baseline > log 2>&1 || { cat log; exit 1; }
cp package.stet without-limits

# Builds a program that has the limit $1, and sets `result` by the statements $2. $3 goes above
# main. Its event morning used twice as much as any other.
build() {
  { cat without-limits; printf '\nlimits src/main.stet\n  %s\n' "$1"; } > package.stet
  cat > src/main.stet <<PROGRAM
import acme/baseline { Calendar, Event, Hours, Meter, Reading }
import time { Date }
$3

fn main() {
  first = Date.of(2026, 7, 1) else panic("that's a date")
  date = first.with_day(22)
  meter = Meter.of(first.through(date).flat_map(day => [
    Reading { date: day, hour: 10, watt_hours: if day == date { 200 } else { 100 } },
    Reading { date: day, hour: 14, watt_hours: 1000 },
  ]))

  calendar = Calendar { holidays: Set(), past_events: [] }
  event = Event { date, morning: Hours { start: 10, end: 11 }, window: Hours { start: 14, end: 15 } }
  $2
  Console.print("{result.cap} {result.hours[0].adjusted}")
}
PROGRAM
  stet build > log 2>&1
}

expect_output() {
  actual=$(tmp/main)
  [ "$actual" = "$1" ] || { echo "expected '$1', but got '$actual'"; exit 1; }
}

prints() {
  expected=$1
  shift
  build "$@" || { cat log; exit 1; }
  expect_output "$expected"
}

refused() {
  reason=$1
  shift
  if build "$@"; then echo "this shouldn't have built: $*"; exit 1; fi
  grep -q "$reason" log || { cat log; exit 1; }
}

no_ban='may run nothing'
capped='result = baseline.capped(meter, calendar, event)'
uncapped='result = baseline.uncapped(meter, calendar, event)'

season='import acme/baseline/season { PricedEvent }'
both_seasons="$season
import acme/baseline/uncapped_season"
capped_statement='bill = season.settle(meter, calendar, [PricedEvent { event, price: 50 }])'
uncapped_statement='bill = uncapped_season.settle(meter, calendar, [PricedEvent { event, price: 50 }])'
print_totals='Console.print("{bill}".lines()[1])'
