// Settles a site that's called twice on Wednesday, July 22nd, from 10:00 to 12:00 and from 15:00 to
// 17:00.
import baseline { Calendar, Event, Hours, Meter, PastEvent }
import ../src/helpers { date, in_july, july, past_event, readings_from }

const unchanged = "15:00 1000 Wh, 16:00 1000 Wh"

// The site uses 1,000 Wh in every hour of July but the two of the first event.
fn site(first_event_use: Int) -> Meter {
  Meter.of(july(1).through(july(31)).flat_map(day => {
    var amounts = [1000; 24]
    if day == july(22) { amounts[10..12].fill(first_event_use) }
    readings_from(day, 0, amounts)
  }))
}

fn both_events_and(others: [PastEvent]) -> Calendar {
  past_events = [past_event(july(22), 10, 12), past_event(july(22), 15, 17)] + others
  Calendar { holidays: Set(), past_events }
}

fn second_event(morning: Hours) -> Event {
  Event { date: july(22), morning, window: Hours { start: 15, end: 17 } }
}

// Returns what the capped and the uncapped call each give, which is its figures or its refusal.
fn outcomes(meter: Meter, calendar: Calendar, event: Event) -> List<Text> {
  [
    figures(baseline.capped(meter, calendar, event)) catch problem { "{problem}" },
    figures(baseline.uncapped(meter, calendar, event)) catch problem { "{problem}" },
  ]
}

fn figures(result: baseline.Baseline) -> Text {
  result.hours.map(row => "{row.hour}:00 {row.adjusted} Wh").join(", ")
}

test "a morning that overlaps the first event is refused, whether or not the site cut power" {
  event = second_event(morning: Hours { start: 11, end: 14 })
  refusal = "the morning overlaps another event on 2026-07-22 at 11:00"
  expect outcomes(site(each(100, 1000)), both_events_and([]), event) == [refusal, refusal]
}

test "a morning that only touches the first event is accepted" {
  event = second_event(morning: each(Hours { start: 12, end: 14 }, Hours { start: 7, end: 10 }))
  expect outcomes(site(100), both_events_and([]), event) == [unchanged, unchanged]
}

test "the first event is settled from the same calendar" {
  event = Event {
    date: july(22),
    morning: Hours { start: 7, end: 10 },
    window: Hours { start: 10, end: 12 },
  }

  expected = "10:00 1000 Wh, 11:00 1000 Wh"
  expect outcomes(site(100), both_events_and([]), event) == [expected, expected]
}

test "the earliest overlapping hour is named, even with no readings" {
  calendar = both_events_and([past_event(july(22), 8, 9)])
  event = second_event(morning: Hours { start: 7, end: 14 })
  refusal = "the morning overlaps another event on 2026-07-22 at 08:00"
  expect outcomes(site(100), calendar, event) == [refusal, refusal]
  expect outcomes(Meter.of([]), calendar, event) == [refusal, refusal]
}

test "an overlap comes ahead of too few eligible days" {
  first_day = date("0000-01-01")
  calendar = Calendar { holidays: Set(), past_events: [past_event(first_day, 0, 24)] }
  event = Event { ..second_event(morning: Hours { start: 0, end: 1 }), date: first_day }
  refusal = "the morning overlaps another event on 0000-01-01 at 00:00"
  expect outcomes(Meter.of([]), calendar, event) == [refusal, refusal]
}

test "events on other days don't block the morning, and an earlier day is skipped whole" {
  calendar = both_events_and([
    past_event(july(21), 6, 7),
    past_event(july(21), 12, 14),
    past_event(july(23), 12, 14),
  ])

  event = second_event(morning: Hours { start: 12, end: 14 })
  expect baseline.capped(site(100), calendar, event).eligible_days
    == in_july([20, 17, 16, 15, 14, 13, 10, 9, 8, 7])
  expect outcomes(site(100), calendar, event) == [unchanged, unchanged]
}

test "an event that's missing from the calendar can't be allowed for" {
  calendar = Calendar { holidays: Set(), past_events: [past_event(july(22), 15, 17)] }
  event = second_event(morning: Hours { start: 11, end: 14 })
  expect outcomes(site(100), calendar, event)
    == ["15:00 800 Wh, 16:00 800 Wh", "15:00 700 Wh, 16:00 700 Wh"]
}

// These keep the events to a few days, so that they often share one, and the morning short enough
// that it's often clear of them.
type Day = Int where 20 <= it <= 23
type MorningStart = Int where 0 <= it <= 12
data Listed { day: Day, window: Hours }

fn calendar_of(listed: [Listed]) -> Calendar {
  past_events = listed.map(past => PastEvent { date: july(past.day), window: past.window })
  Calendar { holidays: Set(), past_events }
}

// The site's use differs by day and by hour, except that it uses nothing during those events.
fn site_that_cuts_for(listed: [Listed]) -> Meter {
  Meter.of(july(1).through(july(31)).flat_map(day => {
    var amounts = List.filled_by(24, hour => 1000 + 30 * day.day + hour)
    for past in listed {
      if july(past.day) == day { amounts[past.window.start..past.window.end].fill(0) }
    }

    readings_from(day, 0, amounts)
  }))
}

test "cutting power for listed events changes no figure and no refusal" (
  listed: List<Listed>,
  start: MorningStart,
) {
  event = second_event(morning: Hours { start, end: start + 3 })
  expect outcomes(site_that_cuts_for(listed), calendar_of(listed), event)
    == outcomes(site_that_cuts_for([]), calendar_of(listed), event)
}

test "listing the event itself, later ones or any twice has no effect" (
  listed: List<Listed>,
  start: MorningStart,
) {
  event = second_event(morning: Hours { start, end: start + 3 })
  earlier = listed.filter(past => past.day < 22 or (past.day == 22 and past.window.start <= 15))
  season = [Listed { day: 22, window: event.window }] + listed.reversed() + listed
  meter = site_that_cuts_for([])
  expect outcomes(meter, calendar_of(season), event) == outcomes(meter, calendar_of(earlier), event)
}
