import ./helpers { july }

fn on_the_first(hour: Hour, watt_hours: WattHours) -> Reading {
  Reading { date: july(1), hour, watt_hours }
}

test "a total includes its first hour and not its end" {
  meter = Meter.of([
    on_the_first(16, 1000),
    on_the_first(14, 10),
    on_the_first(13, 1),
    on_the_first(15, 100),
  ])

  expect meter.total(july(1), Hours { start: 14, end: 16 }) == 110
}

test "a gap isn't taken for zero" {
  meter = Meter.of([on_the_first(14, 0), on_the_first(16, 5)])
  expect meter.reading(july(1), 14) == 0
  expect meter.reading(july(2), 14) fails :missing_reading(july(2), 14)
  expect meter.total(july(1), Hours { start: 14, end: 17 }) fails :missing_reading(july(1), 15)
}

test "a reading that's given twice counts once" {
  meter = Meter.of([on_the_first(14, 7), on_the_first(14, 7)])
  expect meter.total(july(1), Hours { start: 14, end: 15 }) == 7
}

test "readings that disagree spoil their own hour, whatever comes after them" {
  meter = Meter.of([
    on_the_first(1, 7),
    on_the_first(1, 8),
    on_the_first(1, each(7, 8)),
    on_the_first(2, 9),
  ])

  expect meter.reading(july(1), 1) fails :conflicting_readings(july(1), 1)
  expect meter.reading(july(1), 2) == 9
}
