// Tests a meter that's made from quarter-hour readings, as a caller would use it.
import baseline { Hour, Hours, Meter, Minute, QuarterReading }
import season
import time { Date }
import uncapped_season
import ../src/helpers { empty_calendar, july, priced_event, printed }

const priced = priced_event(july(22), 14, 16)

// Returns a day's readings for a run of quarters.
fn quarters_from(date: Date, first_hour: Hour, amounts: [Int]) -> List<QuarterReading> {
  var readings = List<QuarterReading>()
  for i, watt_hours in amounts {
    readings.push(QuarterReading { date, hour: first_hour + i / 4, minute: i % 4 * 15, watt_hours })
  }

  readings
}

fn starts_at(reading: QuarterReading, date: Date, hour: Hour, minute: Minute) -> Bool {
  reading.date == date and reading.hour == hour and reading.minute == minute
}

// Returns those readings, and one of 250 Wh for every other quarter of July.
fn july_quarters(special: [QuarterReading]) -> List<QuarterReading> {
  all = july(1).through(july(31)).flat_map(day => quarters_from(day, 0, [250; 96]))
  special + all.filter(r => not special.any(other => starts_at(other, r.date, r.hour, r.minute)))
}

fn with_a_cut() -> List<QuarterReading> {
  july_quarters(quarters_from(july(22), 14, [100, 200, 0, 101]))
}

fn statement_from(readings: [QuarterReading]) -> List<Text> {
  printed(Meter.of_quarter_hours(readings), [priced])
}

const paid_for_the_cut: List<Text> = [
  "2026-07-22 14:00-16:00 capped: 599 Wh at 50 c/kWh, 30 c",
  "Total capped: 599 Wh, 30 c, 0 held",
]

fn held(why: Str) -> List<Text> {
  ["2026-07-22 14:00-16:00 capped: held, {why}", "Total capped: 0 Wh, 0 c, 1 held"]
}

test "an hour's use is the sum of its quarters, in any order and however often they're given" {
  readings = if each(true, false) { with_a_cut() } else { with_a_cut().reversed() + with_a_cut() }
  meter = Meter.of_quarter_hours(readings)
  expect meter.reading(july(22), 13) == 1000
  expect meter.reading(july(22), 14) == 401
  expect meter.total(july(22), priced.event.window) == 1401
  expect statement_from(readings) == paid_for_the_cut
}

test "an hour with no readings is missing, which only matters if it's needed" {
  expect statement_from(with_a_cut().filter(r => r.date != july(19))) == paid_for_the_cut
  expect statement_from(with_a_cut().filter(r => r.date != july(22) or r.hour != 15))
    == held("there's no reading for 2026-07-22 at 15:00")
}

test "a baseline is rounded by the hour, and not by the quarter" {
  readings = july_quarters([20, 21].flat_map(day => quarters_from(july(day), 14, [251; 4])))
  result = baseline.capped(Meter.of_quarter_hours(readings), empty_calendar, priced.event)
  expect result.hours.map(row => (Int(row.hour), Int(row.unadjusted), row.adjusted))
    == [(14, 1002, 1002), (15, 1000, 1000)]
}

test "a busy morning is paid for, capped or uncapped" {
  readings = quarters_from(july(22), 10, [375; 12]) + quarters_from(july(22), 14, [175; 8])
  meter = Meter.of_quarter_hours(july_quarters(readings))

  capped = season.settle(meter, empty_calendar, [priced])
  expect (capped.total_saving, capped.total_payment) == (1000, 50)

  uncapped = uncapped_season.settle(meter, empty_calendar, [priced])
  expect (uncapped.total_saving, uncapped.total_payment) == (1600, 80)
}

test "a day's last quarter belongs to that day" {
  last = QuarterReading { date: july(21), hour: 23, minute: 45, watt_hours: 650 }
  meter = Meter.of_quarter_hours(july_quarters([last]))
  expect meter.reading(july(21), 23) == 1400
  expect meter.reading(july(22), 0) == 1000
}

test "the largest readings add up exactly" {
  meter = Meter.of_quarter_hours(quarters_from(july(22), 0, [19_215_358_410_114_116; 96]))
  expect meter.reading(july(22), 14) == 76_861_433_640_456_464
  expect meter.total(july(22), Hours { start: 0, end: 24 }) == 24 * 76_861_433_640_456_464
}

test "a lost quarter isn't paid for as a saving, and only matters if its hour is needed" {
  minute = each(0, 15, 30, 45)
  without = with_a_cut().filter(r => not starts_at(r, july(22), 15, minute))
  expect statement_from(without) == held("there's no reading for 2026-07-22 at 15:00")

  // Repeats of the other three don't make up for it.
  expect statement_from(without + without) == held("there's no reading for 2026-07-22 at 15:00")

  expect statement_from(with_a_cut().filter(r => not starts_at(r, july(21), 14, minute)))
    == held("there's no reading for 2026-07-21 at 14:00")
  expect statement_from(with_a_cut().filter(r => not starts_at(r, july(22), 16, minute)))
    == paid_for_the_cut
}

test "two readings of a quarter that disagree spoil its hour, and only that hour" {
  other = QuarterReading { date: july(22), hour: 15, minute: each(0, 15, 30, 45), watt_hours: 249 }
  expected = held("the readings for 2026-07-22 at 15:00 disagree")
  expect statement_from([other] + with_a_cut()) == expected
  expect statement_from(with_a_cut() + [other]) == expected
  expect statement_from(with_a_cut() + [other] + with_a_cut()) == expected
  expect statement_from(with_a_cut() + [QuarterReading { ..other, hour: 16 }]) == paid_for_the_cut
}

test "an hour that has both a gap and a conflict is in conflict" {
  readings = quarters_from(july(1), 1, [5, 5, 5]) + quarters_from(july(1), 1, [5, 6])
  meter = Meter.of_quarter_hours(if each(true, false) { readings } else { readings.reversed() })
  expect meter.reading(july(1), 1) fails :conflicting_readings(july(1), 1)
}

test "an hour that's repeated as the clocks go back is in conflict, even if its totals are equal" {
  readings = quarters_from(july(1), 1, [1, 2, 3, 4]) + quarters_from(july(1), 1, [4, 3, 2, 1])
  expect Meter.of_quarter_hours(readings).reading(july(1), 1) fails :conflicting_readings(
    july(1),
    1,
  )
}
