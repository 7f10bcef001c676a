// Settles a site that's called twice on Wednesday, July 22nd, from 10:00 to 12:00 and from 15:00 to
// 17:00.
import baseline { Calendar, Event, Hours, Meter, PastEvent }
import ../src/helpers { july, past_event, readings_from }

// The site uses 1,000 Wh in every hour of July but the two of the first event.
fn site(first_event_use: Int) -> Meter {
  Meter.of(july(1).through(july(31)).flat_map(day => {
    var amounts = [1000; 24]
    if day == july(22) { amounts[10..12].fill(first_event_use) }
    readings_from(day, 0, amounts)
  }))
}

fn both_events_and(others: [PastEvent]) -> Calendar {
  past_events = [past_event(july(22), 10, 12), past_event(july(22), 15, 17)] + others
  Calendar { holidays: Set(), past_events }
}

fn second_event(morning: Hours) -> Event {
  Event { date: july(22), morning, window: Hours { start: 15, end: 17 } }
}

// Returns what the capped and the uncapped call each give, which is its figures or its refusal.
fn outcomes(meter: Meter, calendar: Calendar, event: Event) -> List<Text> {
  [
    figures(baseline.capped(meter, calendar, event)) catch problem { "{problem}" },
    figures(baseline.uncapped(meter, calendar, event)) catch problem { "{problem}" },
  ]
}

fn figures(result: baseline.Baseline) -> Text {
  result.hours.map(row => "{row.hour}:00 {row.adjusted} Wh").join(", ")
}

test "a morning that overlaps the first event is refused, whether or not the site cut power" {
  event = second_event(morning: Hours { start: 11, end: 14 })
  refusal = "the morning overlaps another event on 2026-07-22 at 11:00"
  expect outcomes(site(each(100, 1000)), both_events_and([]), event) == [refusal, refusal]
}
