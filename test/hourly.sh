#!/bin/sh
# Shows that README.md's way to read hourly data refuses any column or field that it would drop.
set -e
. test/kit.sh

new_tool
example=$(examples 'fn read_hourly(')
cp "$example" src/main.stet

# It reads CSV just as the demo does, so demo/main.tests speaks for both.
csv_reader() { sed -n '/^data Row /p; /^fn read_hourly(/,/^}/p' "$1"; }
csv_reader "$package/demo/main.stet" > "$work/demo-reader"
csv_reader src/main.stet | diff "$work/demo-reader" -

cat > src/main.tests <<'TESTS'
test "a reading is refused with its minute, and accepted without it" {
  quarter = `{"date":"2026-07-22","hour":14,"minute":15,"watt_hours":250}`
  expect read_hourly_json(quarter) fails json.Error { path: "minute", .. }
  expect read_hourly_json(quarter.replace(`"minute":15,`, ""))
    == Reading { date: Date { year: 2026, month: 7, day: 22 }, hour: 14, watt_hours: 250 }
}

test "any other field is refused, wherever it is" (name: Text) {
  if name is "date" | "hour" | "watt_hours" { return }

  var fields: List<Text> = [`"date":"2026-07-22"`, `"hour":14`, `"watt_hours":250`]
  fields.insert(each(0..=3), "{json.quote(name)}:{each("0", "15", "null")}")
  expect read_hourly_json("\{{fields.join(",")}}") fails json.Error { .. }
}
TESTS
quietly stet test
