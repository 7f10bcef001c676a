// The claims hold for any values of the package's input types, so they can't show that those types
// refuse what they should, and accept the rest. These tests do, as a caller would see it.
import baseline { Calendar, Event, Hour, Hours, Minute, QuarterReading, QuarterWattHours }
import baseline { WattHours }
import json { Json }
import season { PricedEvent }
import sim
import tasks
import time { Date }

data Decoded<T> { value: T }
Decoded<T: Json> is Json

fn decodes<T: Json + Owned>(text: Str) -> Bool {
  json.decode<Decoded<T>>("\{\"value\":{text}}") succeeds
}

fn hours_json(start: Int, end: Int) -> Text { "\{\"start\":{start},\"end\":{end}}" }

fn calendar_json(events: Str) -> Text { "\{\"holidays\":[],\"past_events\":[{events}]}" }

fn every_run_of_hours() -> List<Hours> {
  var runs = List<Hours>()
  for start in 0..24 {
    for end in start + 1..=24 { runs.push(Hours { start, end }) }
  }

  runs
}

test "an hour is from 0 to 23" {
  expect Hour.of(each(0, 23)) is not none
  expect Hour.of(each(-1, 24)) is none
}

test "a reading isn't negative, and five whole days of them fit in an Int" {
  expect WattHours.of(each(0, 76_861_433_640_456_465)) is not none
  expect WattHours.of(each(-1, 76_861_433_640_456_466)) is none
}

test "a quarter starts at minute 0, 15, 30 or 45" {
  for minute in -60..=120 {
    expect (Minute.of(minute) is not none) == [0, 15, 30, 45].has(minute)
  }
}

test "a quarter's reading is from nothing to a quarter of the hourly limit" {
  expect QuarterWattHours.of(each(0, 19_215_358_410_114_116)) is not none
  expect QuarterWattHours.of(each(-1, 19_215_358_410_114_117)) is none
}

// Returns an hour, a minute and watt-hours, of which one is out of range.
fn each_bad_quarter() -> (Int, Int, Int) {
  each((24, 0, 250), (14, 10, 250), (14, 60, 250), (14, 0, -1), (14, 0, 19_215_358_410_114_117))
}

fn quarter_fields(hour: Int, minute: Int, watt_hours: Int) -> List<Text> {
  [`"date":"2026-07-22"`, "\"hour\":{hour}", "\"minute\":{minute}", "\"watt_hours\":{watt_hours}"]
}

fn quarter_decodes(fields: [Text]) -> Bool { decodes<QuarterReading>("\{{fields.join(",")}}") }

test "a quarter-hour reading doesn't decode with a field left out" {
  var fields = quarter_fields(14, 45, 250)
  expect quarter_decodes(fields)

  _ = fields.remove(each(0..4))
  expect not quarter_decodes(fields)
}

test "a bad quarter-hour reading doesn't decode" {
  (hour, minute, watt_hours) = each_bad_quarter()
  expect not quarter_decodes(quarter_fields(hour, minute, watt_hours))
}

test "building a bad quarter-hour reading panics" {
  sim.allow_panics(1)
  date = Date { year: 2026, month: 7, day: 22 }
  (hour, minute, watt_hours) = each_bad_quarter()
  expect tasks.isolated(() => QuarterReading {
    date,
    hour,
    minute,
    watt_hours,
  }) fails tasks.StopReport { reason: :panic, .. }
}

test "a run of hours has at least one hour, and stays within its day" {
  for start in -1..=25 {
    for end in -1..=25 {
      expect decodes<Hours>(hours_json(start, end)) == (0 <= start < end <= 24)
    }
  }
}

test "an event is accepted exactly when its whole morning is before its window" {
  runs = every_run_of_hours()
  for morning in runs {
    for window in runs {
      text = "\{\"date\":\"2026-07-22\",\"morning\":{hours_json(morning.start, morning.end)},"
        + "\"window\":{hours_json(window.start, window.end)}}"

      is_before = every hour in morning.start..morning.end { hour < window.start }
      expect decodes<Event>(text) == is_before
    }
  }
}

test "a calendar's event has to have its window, and may be listed twice" {
  listed = `{"date":"2026-07-22","window":{"start":10,"end":12}}`
  expect decodes<Calendar>(calendar_json("{listed},{listed}"))
  expect not decodes<Calendar>(calendar_json(each(`{"date":"2026-07-22"}`, `"2026-07-22"`)))
}

test "building an empty run of hours panics" {
  sim.allow_panics(1)
  start = each(0, 14, 23)
  expect tasks.isolated(() => Hours { start, end: start }) fails tasks.StopReport {
    reason: :panic,
    ..,
  }
}

test "building an event whose morning runs into its window panics" {
  sim.allow_panics(1)
  date = Date { year: 2026, month: 7, day: 22 }
  morning = Hours { start: each(10, 14), end: each(15, 18) }
  window = Hours { start: 14, end: 17 }
  expect tasks.isolated(() => Event { date, morning, window }) fails tasks.StopReport {
    reason: :panic,
    ..,
  }
}

test "a price that's negative or left out doesn't decode" {
  event =
    "\{\"date\":\"2026-07-22\",\"morning\":{hours_json(10, 13)},\"window\":{hours_json(14, 16)}}"
  expect decodes<PricedEvent>("\{\"event\":{event},\"price\":0}")
  expect not decodes<PricedEvent>("\{\"event\":{event},\"price\":-1}")
  expect not decodes<PricedEvent>("\{\"event\":{event}}")
}
