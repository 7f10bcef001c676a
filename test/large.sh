#!/bin/sh
# Settles an event from ten years of quarter-hour readings, each as large as it can be, and each
# given twice.
set -e
. test/app.sh

prints 'Total capped: 76861433640456464 Wh, 3843071682022823 c, 0 held
capped 76861433640456464' "$no_ban" "var readings = List<baseline.QuarterReading>()
  for day in (date.plus_days(-3652) else panic(\"that's a date\")).through(date) {
    for quarter in 0..96 {
      hour = quarter / 4
      watt_hours = if day == date and hour == 14 { 0 } else { 19_215_358_410_114_116 }
      readings.push(baseline.QuarterReading { date: day, hour, minute: quarter % 4 * 15, watt_hours })
    }
  }

  large = Meter.of_quarter_hours(readings.reversed() + readings)
  result = baseline.capped(large, calendar, event)
  bill = season.settle(large, calendar, [PricedEvent { event, price: 50 }])
  _ = meter
  $print_totals" "$season"
