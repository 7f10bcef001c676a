// Puts a season's events in order, and lists them in the calendar.
import ../baseline { Calendar, Event, PastEvent }
import ./refusal { Refusal }

// Whole cents per kilowatt-hour.
pub type Price = Int where 0 <= it

// The price has no default, since leaving it out by accident would change what's paid.
pub data PricedEvent { event: Event, price: Price }

// Returns each different event once, by date and then by its window's start.
pub fn in_order(events: [PricedEvent]) -> List<PricedEvent> fails Refusal {
  sorted = events.sorted_by(priced => (priced.event.date.day_number(), priced.event.window.start))

  var ordered = List<PricedEvent>()
  for next in sorted {
    if ordered.last() is some(last) {
      if next == last { continue }
      if next.event.date == last.event.date and next.event.window.start < last.event.window.end {
        fail :events_overlap(next.event.date, next.event.window.start)
      }
    }

    ordered.push(next)
  }

  ordered
}

// Returns the calendar with those events in it too. Otherwise, cutting power for one of them could
// lower the baseline for another.
pub fn listed_in(calendar: Calendar, events: [PricedEvent]) -> Calendar {
  added = events.map(priced => PastEvent { date: priced.event.date, window: priced.event.window })
  Calendar { ..calendar, past_events: calendar.past_events + added }
}
