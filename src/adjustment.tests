import ./helpers { july, readings_from, ten_days }

// The five chosen mornings average 1,000 Wh.
fn morning_of(event_day: Int) -> MorningTotals { MorningTotals { event_day, chosen_days: 5000 } }

test "the mornings are totaled over the morning hours alone" {
  days = ten_days()[..5]
  usual = days.flat_map(day => readings_from(day, 9, [999, 10, 20, 999]))
  meter = Meter.of(usual + readings_from(july(22), 9, [999, 1, 2, 999]))
  expect morning_totals(meter, july(22), days, Hours { start: 10, end: 12 })
    == MorningTotals { event_day: 3, chosen_days: 150 }
}

test "within the cap, the baseline follows the morning" {
  expect adjust_within_cap(2000, morning_of(1000)) == 2000
  expect adjust_within_cap(2000, morning_of(1199)) == 2398
  expect adjust_within_cap(2000, morning_of(801)) == 1602
}

test "at the cap and past it, the baseline moves by twenty percent" {
  expect adjust_within_cap(2000, morning_of(each(1200, 1201, 50_000))) == 2400
  expect adjust_within_cap(2000, morning_of(each(800, 799, 0))) == 1600
}

test "half a watt-hour goes up, whichever way the baseline moves" {
  expect adjust_within_cap(15, morning_of(1100)) == 17
  expect adjust_within_cap(25, morning_of(900)) == 23
}

test "the five mornings' average isn't rounded first" {
  expect adjust_within_cap(1100, MorningTotals { event_day: 2, chosen_days: 11 }) == 1000
}

test "rounding never crosses the cap" {
  expect adjust_within_cap(1004, morning_of(1200)) == 1204
  expect adjust_within_cap(1004, morning_of(800)) == 804
  expect adjust_within_cap(3, morning_of(each(810, 1190))) == 3
}

test "five idle mornings" {
  expect adjust_within_cap(2000, MorningTotals { event_day: 0, chosen_days: 0 }) == 2000
  expect adjust_within_cap(2000, MorningTotals { event_day: 1, chosen_days: 0 }) == 2400
}

test "the largest baseline and the largest ratio" {
  mornings = MorningTotals { event_day: 24 * max_watt_hours, chosen_days: 1 }
  expect adjust_within_cap(max_watt_hours, mornings) == 92_233_720_368_547_758
}

test "without the cap, the baseline follows the morning all the way" {
  expect adjust_without_cap(2000, morning_of(50_000)) == 100_000
  expect adjust_without_cap(2000, morning_of(0)) == 0
  expect adjust_without_cap(1004, morning_of(1200)) == 1205
  expect adjust_without_cap(5, morning_of(500)) == 3
}

test "without the cap, five idle mornings give no ratio unless the event's was idle too" {
  expect adjust_without_cap(2000, MorningTotals { event_day: 0, chosen_days: 0 }) == 2000
  expect adjust_without_cap(2000, MorningTotals {
    event_day: 1,
    chosen_days: 0,
  }) fails :no_morning_ratio
}

test "an uncapped figure that doesn't fit is refused" {
  expect adjust_without_cap(max_watt_hours, morning_of(120_000)) == 120 * max_watt_hours
  expect adjust_without_cap(max_watt_hours, morning_of(120_001)) fails :too_large
}
