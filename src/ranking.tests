import ./helpers { in_july, july, readings_from, ten_days }
import ./meter { Reading }

const window = Hours { start: 14, end: 16 }

// Gives each of the ten days, newest first, its use from 13:00 on.
fn meter_with(rows: [List<Int>]) -> Meter {
  var readings = List<Reading>()
  for i, row in rows { readings.append(readings_from(ten_days()[i], 13, row)) }
  Meter.of(readings)
}

test "days are ranked by their total over the window, and not by a peak or the hours around it" {
  meter = meter_with([
    [999, 10, 10, 999],
    [0, 50, 50, 0],
    [0, 80, 0, 0],
    [0, 45, 45, 0],
    [0, 0, 85, 0],
    [0, 60, 60, 0],
    [0, 1, 1, 0],
    [0, 43, 43, 0],
    [0, 2, 2, 0],
    [0, 70, 70, 0],
  ])

  expect highest_days(meter, ten_days(), window) == in_july([8, 14, 20, 16, 10])
}

test "a tie goes to the more recent day" {
  meter = meter_with(List.filled_by(10, i => if i == 9 { [0, 9, 1] } else { [0, i, 9 - i] }))
  expect highest_days(meter, ten_days(), window) == in_july([8, 21, 20, 17, 16])
}

test "a gap is refused even on a day that looks too low to be chosen" {
  meter = meter_with(List.filled_by(10, i => if i == 9 { [0, 0] } else { [0, 50, 50] }))
  expect highest_days(meter, ten_days(), window) fails :missing_reading(july(8), 15)
}
