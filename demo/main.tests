import baseline { Minute, QuarterReading, QuarterWattHours }
import season
import system { FakeLog, FakeStdout }
import ../src/helpers { july_readings, priced_event, printed, readings_from }

test "a morning that was 29% busier raises the baseline by 20%" {
  var stdout = FakeStdout.new()
  code = with Console = edit stdout, Log = FakeLog.new() { main() }
  expect code == 0
  expect stdout.out.utf8_lossy().lines() == [
    "Baseline for 2026-07-22 (capped)",
    "Days averaged: 2026-07-21, 2026-07-16, 2026-07-14, 2026-07-13, 2026-07-09",
    "14:00  52785 Wh, adjusted to 63342 Wh",
    "15:00  54961 Wh, adjusted to 65953 Wh",
    "16:00  51072 Wh, adjusted to 61286 Wh",
  ]
}

const events: List<season.PricedEvent> = [priced_event(july(22), 14, 16)]

data QuarterRow { date: Date, hour: Hour, minute: Minute, watt_hours: QuarterWattHours }
QuarterRow is csv.Csv

test "flat quarter-hour data isn't taken for repeated hourly readings" {
  var text = "date,hour,minute,watt_hours\n"
  for reading in july_readings(readings_from(july(22), 14, [0, 0])) {
    for minute in 0..60 by 15 {
      text.add("{reading.date},{reading.hour},{minute},{reading.watt_hours / 4}\n")
    }
  }

  quarters = csv.decode<QuarterRow>(text, ',').map(row => QuarterReading {
    date: row.date,
    hour: row.hour,
    minute: row.minute,
    watt_hours: row.watt_hours,
  })

  expect printed(Meter.of_quarter_hours(quarters), events)[1]
    == "Total capped: 2000 Wh, 100 c, 0 held"
  expect read_hourly(text) fails csv.RecordError { column: "minute", .. }
}

test "an hourly row that's given twice counts once" {
  event_day = readings_from(july(22), 10, [1500, 1500, 1500, 1000, 700, 700])
  var text = "date,hour,watt_hours\n2026-07-22,14,700\n"
  for reading in july_readings(event_day) {
    text.add("{reading.date},{reading.hour},{reading.watt_hours}\n")
  }

  expect printed(Meter.of(read_hourly(text)), events)[1] == "Total capped: 1000 Wh, 50 c, 0 held"
}

// Returns a file that has the same row under each of those columns.
fn file_with(columns: [Text]) -> Text {
  var file = csv.Writer.for_programs(',')
  file.write_row(columns)
  file.write_row(columns.map(column => if column == "date" { "2026-07-22" } else { "15" }))
  file.take_text()
}

fn each_order_of_columns() -> List<Text> {
  var columns: List<Text> = ["date"]
  columns.insert(each(0..=1), "hour")
  columns.insert(each(0..=2), "watt_hours")
  columns
}

test "hourly data may have its three columns in any order" {
  expect read_hourly(file_with(each_order_of_columns()))
    == [Reading { date: july(22), hour: 15, watt_hours: 15 }]
}

test "any other column is refused by name, wherever it is" (name: Text, is_repeated: Bool) {
  var columns = each_order_of_columns()
  if columns.has(name) { return }

  columns.insert(each(0..=3), name)
  if is_repeated { columns.push(name) }
  expect read_hourly(file_with(columns)) fails csv.RecordError { column, .. } and column == name
}

test "minutes are refused when they have no column of their own" {
  row = each("2026-07-22,14,250,15", "2026-07-22,14:15,250", "2026-07-22 14:15:00,14,250")
  expect not (read_hourly("date,hour,watt_hours\n{row}\n") succeeds)
}
