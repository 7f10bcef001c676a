// Shows the payments that follow the rules and might still surprise a user. README.md gives each as
// a limit.
import baseline { Meter, Reading }
import season { PricedEvent }
import uncapped_season
import ../src/helpers { empty_calendar, in_place_of, july, july_readings, priced_event, printed }
import ../src/helpers { readings_from }

const afternoon = priced_event(july(22), 14, 16)

// Returns the last line of the capped statement, and of the uncapped one.
fn totals(special: [Reading], priced: PricedEvent) -> List<Text> {
  meter = Meter.of(july_readings(special))
  [
    printed(meter, [priced])[1],
    "{uncapped_season.settle(meter, empty_calendar, [priced])}".lines()[1],
  ]
}

test "a weekend event can pay a site that cut nothing" {
  weekends = july(1).through(july(31)).filter(day => day.weekday() >= 6)
  quiet = weekends.flat_map(day => readings_from(day, 0, [100; 24]))
  expect totals(quiet, priced_event(july(25), 14, 16))
    == ["Total capped: 1400 Wh, 70 c, 0 held", "Total uncapped: 0 Wh, 0 c, 0 held"]
}

test "one watt-hour on an idle morning earns the whole twenty percent" {
  idle = july(1).through(july(31)).flat_map(day => readings_from(day, 0, [0; 13]))
  expect totals(idle, afternoon)
    == ["Total capped: 0 Wh, 0 c, 0 held", "Total uncapped: 0 Wh, 0 c, 0 held"]

  stirring = in_place_of(readings_from(july(22), 10, [1]), idle)
  expect totals(stirring, afternoon)
    == ["Total capped: 400 Wh, 20 c, 0 held", "Total uncapped: 0 Wh, 0 c, 1 held"]

  statement = uncapped_season.settle(Meter.of(july_readings(stirring)), empty_calendar, [afternoon])
  expect statement.lines[0].outcome == :held(:no_morning_ratio)
}

test "a window that's split in two can pay a site that cut nothing" {
  other_days = july(1).through(july(31)).filter(day => day != july(22))
  meter = Meter.of(july_readings(other_days.flat_map(day => {
    readings_from(day, 14, if day.day % 2 == 0 { [2000, 0] } else { [0, 2000] })
  })))

  expect printed(meter, [afternoon])[1] == "Total capped: 0 Wh, 0 c, 0 held"
  expect printed(meter, [priced_event(july(22), 14, 15), priced_event(july(22), 15, 16)]) == [
    "2026-07-22 14:00-15:00 capped: 1000 Wh at 50 c/kWh, 50 c",
    "2026-07-22 15:00-16:00 capped: 1000 Wh at 50 c/kWh, 50 c",
    "Total capped: 2000 Wh, 100 c, 0 held",
  ]
}

test "a site that shuts down before its morning is paid nothing uncapped" {
  expect totals(readings_from(july(22), 10, [0; 6]), afternoon)
    == ["Total capped: 1600 Wh, 80 c, 0 held", "Total uncapped: 0 Wh, 0 c, 0 held"]
}
