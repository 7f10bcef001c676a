// Compares the package with a slow, plain model that's written from the spec and shares no code
// with it. The model counts days back from the event, and has no dates, sorting or division.
import baseline { Calendar, Event, Hours, Meter, PastEvent, Reading }
import random
import time { Date }

// This is far enough back for ten weekdays, even if each day that can be skipped is.
const days_of_history = 45

type DaysAgo = Int where 0 <= it <= 28
type Weekday = Int where 0 <= it <= 6  // Monday is 0.
type Length = Int where 1 <= it <= 4

// Small readings make ties, idle mornings and figures on the edge of the cap common.
table Spread | limit: Int {
  tiny       | 2
  small      | 12
  wide       | 300
}

data Listed { days_ago: DaysAgo, window: Hours }

data Case {
  weekday: Weekday,
  holidays: List<DaysAgo>,
  past_events: List<Listed>,
  morning_length: Length,
  window_length: Length,
  spread: Spread,
  seed: u32,
}

data Figures { unadjusted: Int, capped: Int, uncapped: Int? }

fn Case.morning(self) -> Hours { Hours { start: 0, end: @morning_length } }

fn Case.window(self) -> Hours { Hours { start: 24 - @window_length, end: 24 } }

// January 4th 2027 is a Monday.
fn Case.date(self, days_ago: Int) -> Date {
  Date.of(2027, 1, 4 + @weekday)?.plus_days(-days_ago) else panic("that's a date")
}

// Returns the readings by days ago, and then by hour.
fn Case.usage(self) -> List<List<Int>> {
  var rng = random.new(@seed)
  List.filled_by(days_of_history, _ => List.filled_by(24, _ => rng.below(@spread.limit)))
}

fn total(day: [Int], hours: Hours) -> Int { day[hours.start..hours.end].sum() }

fn nearest(numerator: Int, denominator: Int) -> Int {
  var whole = 0
  while 2 * (numerator - whole * denominator) >= denominator { whole += 1 }
  whole
}

fn model_overlap(case: Case) -> Int? {
  for hour in case.morning().start..case.morning().end {
    for past in case.past_events {
      if past.days_ago == 0 and past.window.start <= hour < past.window.end { return hour }
    }
  }

  none
}

fn model_days(case: Case) -> List<Int> {
  var days = List<Int>(), weekday = Int(case.weekday)
  for days_ago in 1..days_of_history {
    weekday = if weekday == 0 { 6 } else { weekday - 1 }
    is_listed = case.holidays.any(holiday => holiday == days_ago)
      or case.past_events.any(past => past.days_ago == days_ago)
    if weekday <= 4 and not is_listed and days.size < 10 { days.push(days_ago) }
  }

  days
}

fn model_figures(case: Case, usage: [List<Int>], hour: Int) -> Figures {
  ten = model_days(case)
  five = ten.filter(day => {
    own = total(usage[day], case.window())
    higher = ten.count(other => total(usage[other], case.window()) > own)
    tied_and_newer = ten.count(other => total(usage[other], case.window()) == own and other < day)
    higher + tied_and_newer < 5
  })

  unadjusted = nearest(five.sum(day => usage[day][hour]), 5)
  actual = 5 * total(usage[0], case.morning())
  usual = five.sum(day => total(usage[day], case.morning()))
  uncapped: Int? = if usual > 0 {
    nearest(unadjusted * actual, usual)
  } else if actual == 0 {
    unadjusted
  } else {
    none
  }

  var capped = uncapped else (2 * unadjusted)
  while 100 * capped > 120 * unadjusted { capped -= 1 }
  while 100 * capped < 80 * unadjusted { capped += 1 }
  Figures { unadjusted, capped, uncapped }
}

test "the package agrees with the model, with its readings in any order" (case: Case) {
  usage = case.usage()
  var readings = List<Reading>()
  for days_ago, day in usage {
    date = case.date(days_ago)
    for hour, watt_hours in day { readings.push(Reading { date, hour, watt_hours }) }
  }

  var rng = random.new(case.seed)
  rng.shuffle(edit readings)

  meter = Meter.of(readings)
  calendar = Calendar {
    holidays: Set.of(case.holidays.map(days_ago => case.date(days_ago))),
    past_events: case.past_events.map(past => PastEvent {
      date: case.date(past.days_ago),
      window: past.window,
    }),
  }

  event = Event { date: case.date(0), morning: case.morning(), window: case.window() }
  if model_overlap(case) is some(hour) {
    expect baseline.capped(meter, calendar, event) fails :morning_overlaps_event(event.date, hour)
    expect baseline.uncapped(meter, calendar, event) fails :morning_overlaps_event(event.date, hour)
    return
  }

  expected =
    List.filled_by(case.window_length, i => model_figures(case, usage, event.window.start + i))

  capped = baseline.capped(meter, calendar, event)
  expect capped.eligible_days == model_days(case).map(days_ago => case.date(days_ago))
  expect capped.hours.map(row => (Int(row.unadjusted), row.adjusted))
    == expected.map(figures => (figures.unadjusted, figures.capped))

  if expected[0].uncapped is none {
    expect baseline.uncapped(meter, calendar, event) fails :no_morning_ratio
  } else {
    expect baseline.uncapped(meter, calendar, event).hours.map(row => row.adjusted)
      == expected.filter_map(figures => figures.uncapped)
  }
}
