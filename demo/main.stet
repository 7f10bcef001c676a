// A program that uses the package. It prints one customer's baseline for an afternoon event, on a
// day whose morning was unusually busy.
import baseline { Calendar, Event, Hour, Hours, Meter, PastEvent, Reading, WattHours }
import csv
import time { Date }

const readings_csv: Str = embed "readings.csv"

// A row whose hour or reading is out of range is refused as it's read.
data Row { date: Date, hour: Hour, watt_hours: WattHours }
Row is csv.Csv

// `csv.decode` skips a column that Row doesn't have. With its minute skipped, an hour's four equal
// quarters would count once, and be paid a quarter of what's due.
fn read_hourly(text: Str) -> List<Reading> {
  var header = csv.reader(text, ',')
  known = csv.column_names<Row>()
  if header.next() and header.row.first_where(name => not known.has(name)) is some(column) {
    fail csv.RecordError { column, line: header.line, message: "isn't a column of hourly data" }
  }

  rows = csv.decode<Row>(text, ',')
  rows.map(row => Reading { date: row.date, hour: row.hour, watt_hours: row.watt_hours })
}

fn july(day: Int) -> Date { Date.of(2026, 7, day) else panic("July has that day") }

fn main() {
  meter = Meter.of(read_hourly(readings_csv))

  calendar = Calendar {
    holidays: Set.of([july(20)]),
    past_events: [PastEvent { date: july(15), window: Hours { start: 14, end: 17 } }],
  }

  event = Event {
    date: july(22),
    morning: Hours { start: 10, end: 12 },
    window: Hours { start: 14, end: 17 },
  }

  result = baseline.capped(meter, calendar, event)

  Console.print("Baseline for {event.date} ({result.cap})")
  Console.print("Days averaged: {result.chosen_days.map(day => "{day}").join(", ")}")
  for row in result.hours {
    Console.print("{row.hour.zero_pad(2)}:00  {row.unadjusted} Wh, adjusted to {row.adjusted} Wh")
  }
}
