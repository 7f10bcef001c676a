#!/bin/sh
# Settles an event from ten years of quarter-hour readings, each as large as it can be, and each
# given twice.
set -e
. test/kit.sh

new_tool
cat > src/main.stet <<'PROGRAM'
import acme/baseline { Calendar, Event, Hours, Meter, QuarterReading }
import acme/baseline/season { PricedEvent }
import time { Date }

fn main() {
  date = Date.of(2026, 7, 22) else panic("that's a date")
  first = date.plus_days(-3652) else panic("that's a date")
  var readings = List<QuarterReading>()
  for day in first.through(date) {
    for quarter in 0..96 {
      hour = quarter / 4
      watt_hours = if day == date and hour == 14 { 0 } else { 19_215_358_410_114_116 }
      readings.push(QuarterReading { date: day, hour, minute: quarter % 4 * 15, watt_hours })
    }
  }

  meter = Meter.of_quarter_hours(readings.reversed() + readings)
  calendar = Calendar { holidays: Set(), past_events: [] }
  event = Event { date, morning: Hours { start: 10, end: 11 }, window: Hours { start: 14, end: 15 } }
  result = baseline.capped(meter, calendar, event)
  Console.print("{result.cap} {result.hours[0].adjusted}")
  Console.print("{season.settle(meter, calendar, [PricedEvent { event, price: 50 }])}".lines()[1])
}
PROGRAM
prints 'capped 76861433640456464
Total capped: 76861433640456464 Wh, 3843071682022823 c, 0 held' src/main.stet
