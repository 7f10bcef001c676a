import json { Json }
import ./src/helpers { in_july, july, past_event, readings_from, steady_readings }

const calendar = Calendar {
  holidays: Set.of([july(20)]),
  past_events: [past_event(july(15), 14, 16)],
}

const event = Event {
  date: july(22),
  morning: Hours { start: 12, end: 14 },
  window: Hours { start: 14, end: 16 },
}

// The chosen days' mornings average 1,000 Wh, and their window averages 2,000.6 and 3,000.4 Wh.
fn history() -> List<Reading> {
  rows = [
    (21, [500, 500, 2100, 3100]),
    (20, [900, 900, 9000, 9000]),  // This is a holiday.
    (19, [900, 900, 9000, 9000]),  // This is a Sunday.
    (17, [100, 100, 1000, 1000]),
    (16, [400, 500, 1900, 2900]),
    (15, [900, 900, 9000, 9000]),  // This is a past event.
    (14, [100, 100, 4000, 100]),
    (13, [600, 500, 2200, 3202]),
    (10, [100, 100, 1000, 1000]),
    (9, [450, 500, 1803, 2800]),
    (8, [100, 100, 1000, 1000]),
    (7, [100, 100, 1000, 1000]),
    (6, [550, 500, 2000, 3000]),
    (3, [900, 900, 9000, 9000]),  // This is the eleventh eligible day.
  ]

  rows.flat_map(((day, amounts)) => readings_from(july(day), 12, amounts))
}

fn with_event_morning(total: Int) -> List<Reading> {
  history() + readings_from(july(22), 12, [total, 0])
}

fn adjusted(baseline: Baseline) -> List<Int> { baseline.hours.map(row => row.adjusted) }

test "an example that was worked by hand" {
  baseline = capped(Meter.of(with_event_morning(1100)), calendar, event)
  expect baseline.eligible_days == in_july([21, 17, 16, 14, 13, 10, 9, 8, 7, 6])
  expect baseline.chosen_days == in_july([13, 21, 6, 16, 9])
  expect baseline.mornings == MorningTotals { event_day: 1100, chosen_days: 5000 }
  expect baseline.hours == [
    HourlyBaseline { hour: 14, unadjusted: 2001, adjusted: 2201, cap: :capped },
    HourlyBaseline { hour: 15, unadjusted: 3000, adjusted: 3300, cap: :capped },
  ]
}

test "an unusual morning moves the baseline by twenty percent at most" {
  expect adjusted(capped(Meter.of(with_event_morning(1500)), calendar, event)) == [2401, 3600]
  expect adjusted(capped(Meter.of(with_event_morning(500)), calendar, event)) == [1601, 2400]
}

test "cutting power during the event doesn't lower the baseline" {
  readings = with_event_morning(1100) + readings_from(july(22), 14, [0, 0])
  expect adjusted(capped(Meter.of(readings), calendar, event)) == [2201, 3300]
}

test "a reading that's needed is asked for, and an older day doesn't stand in for it" {
  (day, hour) = each((22, 13), (7, 15), (13, 12))
  readings = with_event_morning(1100).filter(r => r.date != july(day) or r.hour != hour)
  expect capped(Meter.of(readings), calendar, event) fails :missing_reading(july(day), hour)
}

test "readings that disagree are refused if they're needed" {
  readings = with_event_morning(1100) + readings_from(july(7), 14, [1])
  expect capped(Meter.of(readings), calendar, event) fails :conflicting_readings(july(7), 14)
}

test "gaps and conflicts that can't affect the figures are accepted" {
  readings = with_event_morning(1100).filter(r => r.date != july(7) or r.hour != 12)
    + readings_from(july(19), 14, [1])

  expect adjusted(capped(Meter.of(readings), calendar, event)) == [2201, 3300]
}

test "an uncapped baseline follows the morning past the cap" {
  expect adjusted(uncapped(Meter.of(with_event_morning(1500)), calendar, event)) == [3002, 4500]
  expect adjusted(uncapped(Meter.of(with_event_morning(500)), calendar, event)) == [1001, 1500]
}

test "an uncapped baseline is marked even if its figures are within the cap" {
  meter = Meter.of(with_event_morning(1100))
  expect capped(meter, calendar, event).cap == :capped
  expect uncapped(meter, calendar, event).cap == :uncapped
  expect uncapped(meter, calendar, event).hours
    == capped(meter, calendar, event).hours.map(row => HourlyBaseline { ..row, cap: :uncapped })
}

test "after five idle mornings, a busy one has a capped baseline and no uncapped one" {
  meter = Meter.of(steady_readings(usual_morning: 0, event_morning: 1, window_use: 1000))
  expect adjusted(capped(meter, calendar, event)) == [1200, 1200]
  expect uncapped(meter, calendar, event) fails :no_morning_ratio
}

test "an uncapped baseline that doesn't fit is refused, and the capped one isn't" {
  meter = Meter.of(
    steady_readings(usual_morning: 1, event_morning: 10_000_000_000, window_use: 1_000_000_000)
  )
  expect adjusted(capped(meter, calendar, event)) == [1_200_000_000, 1_200_000_000]
  expect uncapped(meter, calendar, event) fails :too_large
}

// A Baseline can't be printed or encoded, so its rows are what a caller passes on.
data Saved { rows: List<HourlyBaseline> }
Saved is Json

test "an uncapped figure keeps its mark when its row is printed or saved alone" {
  meter = Meter.of(with_event_morning(each(500, 1100, 1500)))
  for row in uncapped(meter, calendar, event).hours {
    expect "{row}".contains("uncapped")
    expect json.encode(Saved { rows: [row] }).contains(`"uncapped"`)
  }

  for row in capped(meter, calendar, event).hours {
    expect not "{row}".contains("uncapped")
    expect json.encode(Saved { rows: [row] }).contains(`"capped"`)
  }
}

test "the largest readings, over the longest window and the longest morning" {
  split = each(1, 23)
  amounts = [meters.max_watt_hours; 24]
  meter = Meter.of(july(1).through(july(22)).flat_map(day => readings_from(day, 0, amounts)))
  all_day = Event {
    date: july(22),
    morning: Hours { start: 0, end: split },
    window: Hours { start: split, end: 24 },
  }

  expect adjusted(capped(meter, calendar, all_day)) == amounts[split..]
  expect adjusted(uncapped(meter, calendar, all_day)) == amounts[split..]
}
