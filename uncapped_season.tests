import json { Json }
import ./season { HourlyReduction }
import ./src/helpers { empty_calendar, july, july_readings, past_event, priced_event }
import ./src/helpers { in_place_of, readings_from, steady_readings }

const events: List<PricedEvent> = [priced_event(july(22), 14, 16)]

fn busy_morning() -> Meter {
  Meter.of(july_readings(readings_from(july(22), 10, [1500, 1500, 1500, 1000, 700, 700])))
}

test "an uncapped statement follows the morning past the cap" {
  expect "{season.settle(busy_morning(), empty_calendar, events)}".lines() == [
    "2026-07-22 14:00-16:00 capped: 1000 Wh at 50 c/kWh, 50 c",
    "Total capped: 1000 Wh, 50 c, 0 held",
  ]

  expect "{settle(busy_morning(), empty_calendar, events)}".lines() == [
    "2026-07-22 14:00-16:00 uncapped: 1600 Wh at 50 c/kWh, 80 c",
    "Total uncapped: 1600 Wh, 80 c, 0 held",
  ]
}

test "an empty season is marked too" {
  calendar = Calendar { holidays: Set(), past_events: [past_event(july(22), 14, 16)] }
  expect "{settle(busy_morning(), calendar, [])}" == "Total uncapped: 0 Wh, 0 c, 0 held"
}

test "a baseline that only fails when it's uncapped holds its own line" {
  (usual_morning, problem) = each(
    (0, "the five chosen mornings used nothing, so there's no uncapped adjustment"),
    (1, "the uncapped baseline is too large for an Int"),
  )

  usual = steady_readings(usual_morning, event_morning: 10_000_000_000_000_000, window_use: 1000)
  meter = Meter.of(in_place_of(readings_from(july(23), 15, [0]), usual))

  expect "{settle(meter, empty_calendar, events + [priced_event(july(23), 14, 16)])}".lines() == [
    "2026-07-22 14:00-16:00 uncapped: held, {problem}",
    "2026-07-23 14:00-16:00 uncapped: 1000 Wh at 50 c/kWh, 50 c",
    "Total uncapped: 1000 Wh, 50 c, 1 held",
  ]
}

data Saved { row: HourlyReduction }
Saved is Json

test "a line or an hour keeps its mark when it's printed or saved alone" {
  [entry] = settle(busy_morning(), empty_calendar, events).lines else panic("there's one line")
  expect "{entry}" == "2026-07-22 14:00-16:00 uncapped: 1600 Wh at 50 c/kWh, 80 c"

  :paid(paid) = entry.outcome else panic("it's paid")
  row = paid.hours[each(0, 1)]
  expect "{row}".contains("uncapped")
  expect json.encode(Saved { row }).contains(`"uncapped"`)
}
