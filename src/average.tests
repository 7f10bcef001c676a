import ./helpers { ten_days }
import ./meter { Reading, max_watt_hours }

fn average_of(amounts: [WattHours; 5]) -> WattHours {
  days = ten_days()[..5]
  meter =
    Meter.of(List.filled_by(5, i => Reading { date: days[i], hour: 14, watt_hours: amounts[i] }))
  average_at(meter, days, 14)
}

test "an average is rounded to the nearest watt-hour" {
  expect average_of([100, 200, 300, 400, 500]) == 300
  expect average_of([100, 200, 300, 400, 502]) == 300
  expect average_of([100, 200, 300, 400, 503]) == 301
}

test "five equal readings give that reading, however small or large" {
  amount = each(0, 1, max_watt_hours)
  expect average_of([amount; 5]) == amount
}
