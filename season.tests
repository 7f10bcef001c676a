import ./baseline { Event, Hours, Reading }
import ./src/helpers { date, empty_calendar, in_july, in_place_of, july, july_readings, past_event }
import ./src/helpers { priced_event, printed, readings_from, ten_days }

fn usual(day: Int, price: Int = 50) -> PricedEvent { priced_event(july(day), 14, 16, price) }

fn in_window(day: Int, amounts: [Int]) -> List<Reading> { readings_from(july(day), 14, amounts) }

fn paid(entry: Line) -> Paid {
  :paid(earned) = entry.outcome else panic("the line is paid")
  earned
}

test "events are settled in order, once each, and neither lowers the other's baseline" {
  meter = Meter.of(july_readings(in_window(22, [400, 1100]) + in_window(23, [900, 1300])))
  events = [usual(23), usual(22), usual(22)]
  expect printed(meter, events) == [
    "2026-07-22 14:00-16:00 capped: 500 Wh at 50 c/kWh, 25 c",
    "2026-07-23 14:00-16:00 capped: 0 Wh at 50 c/kWh, 0 c",
    "Total capped: 500 Wh, 25 c, 0 held",
  ]

  lines = settle(meter, empty_calendar, events).lines
  expect lines.map(entry => PricedEvent { event: entry.event, price: entry.price })
    == [usual(22), usual(23)]
  expect lines.flat_map(entry => paid(entry).hours.map(row => row.reduction))
    == [600, -100, 100, -300]
  expect lines.map(entry => paid(entry).baseline.eligible_days) == [ten_days(), ten_days()]
}

test "each event's payment is rounded by itself" {
  meter = Meter.of(july_readings(in_window(22, [995, 995]) + in_window(23, [995, 995])))
  expect printed(meter, [usual(22), usual(23)]) == [
    "2026-07-22 14:00-16:00 capped: 10 Wh at 50 c/kWh, 1 c",
    "2026-07-23 14:00-16:00 capped: 10 Wh at 50 c/kWh, 1 c",
    "Total capped: 20 Wh, 2 c, 0 held",
  ]

  expect printed(meter, [usual(22), usual(23, price: 49)]) == [
    "2026-07-22 14:00-16:00 capped: 10 Wh at 50 c/kWh, 1 c",
    "2026-07-23 14:00-16:00 capped: 10 Wh at 49 c/kWh, 0 c",
    "Total capped: 20 Wh, 1 c, 0 held",
  ]
}

test "a missing reading holds the lines that need it, and the baseline's problem comes first" {
  readings = july_readings(in_window(23, [0, 0])).filter(r => r.date != july(22) or r.hour != 15)
  expect printed(Meter.of(readings), [usual(22), usual(23)]) == [
    "2026-07-22 14:00-16:00 capped: held, there's no reading for 2026-07-22 at 15:00",
    "2026-07-23 14:00-16:00 capped: 2000 Wh at 50 c/kWh, 100 c",
    "Total capped: 2000 Wh, 100 c, 1 held",
  ]

  fewer = readings.filter(r => r.date != july(21) or r.hour != 14)
  expect printed(Meter.of(fewer), [usual(22), usual(23)]) == [
    "2026-07-22 14:00-16:00 capped: held, there's no reading for 2026-07-21 at 14:00",
    "2026-07-23 14:00-16:00 capped: held, there's no reading for 2026-07-21 at 14:00",
    "Total capped: 0 Wh, 0 c, 2 held",
  ]
}

fn on_the_22nd(morning: (Int, Int), window: (Int, Int)) -> PricedEvent {
  event = Event {
    date: july(22),
    morning: Hours { start: morning.0, end: morning.1 },
    window: Hours { start: window.0, end: window.1 },
  }

  PricedEvent { event, price: 50 }
}

test "a day's second event is held if its morning overlaps the first" {
  meter = Meter.of(july_readings(readings_from(july(22), 10, [100, 100])))
  expect printed(meter, [on_the_22nd((7, 10), (10, 12)), on_the_22nd((11, 14), (15, 17))]) == [
    "2026-07-22 10:00-12:00 capped: 1800 Wh at 50 c/kWh, 90 c",
    "2026-07-22 15:00-17:00 capped: held, the morning overlaps another event on 2026-07-22 at 11:00",
    "Total capped: 1800 Wh, 90 c, 1 held",
  ]
}

test "windows that only touch are both paid" {
  meter = Meter.of(july_readings(readings_from(july(22), 10, [100, 100, 500, 500])))
  expect printed(meter, [on_the_22nd((7, 10), (10, 12)), on_the_22nd((7, 10), (12, 14))]) == [
    "2026-07-22 10:00-12:00 capped: 1800 Wh at 50 c/kWh, 90 c",
    "2026-07-22 12:00-14:00 capped: 1000 Wh at 50 c/kWh, 50 c",
    "Total capped: 2800 Wh, 140 c, 0 held",
  ]
}

test "events that overlap are refused, whatever the readings" {
  meter = Meter.of(if each(true, false) { july_readings([]) } else { [] })
  expect printed(meter, [
    priced_event(july(22), 14, 17),
    priced_event(july(22), 16, 18),
  ]) fails :events_overlap(july(22), 16)
  expect printed(meter, [usual(22), usual(22, price: 60)]) fails :events_overlap(july(22), 14)
}

test "an event that's only in the calendar is skipped over, and gets no line" {
  meter = Meter.of(july_readings([]))
  calendar = Calendar { holidays: Set.of([july(21)]), past_events: [past_event(july(22), 14, 16)] }
  expect "{settle(meter, calendar, [])}" == "Total capped: 0 Wh, 0 c, 0 held"
  expect settle(meter, calendar, [usual(23)]).lines.map(entry => paid(entry).baseline.eligible_days)
    == [in_july([20, 17, 16, 15, 14, 13, 10, 9, 8, 7])]
}

test "an event may share an hour with one that's only in the calendar" {
  calendar = Calendar { holidays: Set(), past_events: [past_event(july(22), 15, 18)] }
  expect settle(Meter.of(july_readings(in_window(22, [0, 0]))), calendar, [usual(22)]).total_payment
    == 100
}

test "a payment that fits is exact, and a payment or a total that doesn't is refused" {
  meter =
    Meter.of(july_readings(in_window(22, [0, 0]) + in_window(23, [0, 0]), 10_000_000_000_000_000))
  expect printed(meter, [usual(22, price: 400_000)]) == [
    "2026-07-22 14:00-16:00 capped: 20000000000000000 Wh at 400000 c/kWh, 8000000000000000000 c",
    "Total capped: 20000000000000000 Wh, 8000000000000000000 c, 0 held",
  ]

  expect printed(meter, [usual(22, price: 500_000)]) fails :too_large
  expect printed(meter, [usual(22, price: 400_000), usual(23, price: 400_000)]) fails :too_large

  // An overlap still comes first, though it's on a later day.
  expect printed(meter, [
    usual(22, price: 500_000),
    usual(23),
    usual(23, price: 60),
  ]) fails :events_overlap(july(23), 14)
}

test "a total saving that doesn't fit is refused, even if it's free" {
  days = july(18).through(july(31))
  meter = Meter.of(
    july_readings(days.flat_map(day => readings_from(day, 14, [0; 10])), 70_000_000_000_000_000)
  )
  events = days.map(day => priced_event(day, 14, 24, price: 0))
  expect printed(meter, events[..13]).last() == "Total capped: 9100000000000000000 Wh, 0 c, 0 held"
  expect printed(meter, events) fails :too_large
}

test "a season may cross the new year" {
  windows = [
    ("2026-12-15", 9000),
    ("2026-12-16", 2000),
    ("2026-12-25", 9000),
    ("2026-12-31", 400),
    ("2027-01-01", 9000),
    ("2027-01-04", 400),
  ]

  winter = date("2026-12-01").through(date("2027-01-31"))
  meter = Meter.of(
    in_place_of(
      windows.flat_map(((day, amount)) => readings_from(date(day), 14, [amount, amount])),
      winter.flat_map(day => readings_from(day, 0, [1000; 24])),
    )
  )

  holidays = Set.of([date("2026-12-25"), date("2027-01-01")])
  calendar = Calendar { holidays, past_events: [] }
  events = ["2027-01-04", "2026-12-31"].map(day => priced_event(date(day), 14, 16))
  expect "{settle(meter, calendar, events)}".lines() == [
    "2026-12-31 14:00-16:00 capped: 1600 Wh at 50 c/kWh, 80 c",
    "2027-01-04 14:00-16:00 capped: 1600 Wh at 50 c/kWh, 80 c",
    "Total capped: 3200 Wh, 160 c, 0 held",
  ]
}
