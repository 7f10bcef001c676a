// Puts a season's events in order, and lists them in the calendar.
import time { Date, epoch_day }
import ../baseline { Calendar, Event, PastEvent }
import ./refusal { Refusal }

// Whole cents per kilowatt-hour.
pub type Price = Int where 0 <= it

// The price has no default, since leaving it out by accident would change what's paid.
pub data PricedEvent { event: Event, price: Price }

// Returns each different event once, by date and then by its window's start.
pub fn in_order(events: [PricedEvent]) -> List<PricedEvent> fails Refusal {
  claim if succeeds { are_in_order(result) and have_same_events(result, events) }
  claim if fails refusal {
    refusal is :events_overlap(date, hour) and is_first_shared_hour(events, date, hour)
  }

  sorted = events.sorted_by(priced => (priced.event.date.day_number(), priced.event.window.start))

  var ordered = List<PricedEvent>()
  for at, next in sorted {
    invariant are_in_order(ordered) and have_same_events(ordered, sorted[..at])
    invariant at == 0 or ordered.last() == sorted[at - 1]

    if ordered.last() is some(last) {
      if next == last { continue }
      if next.event.date == last.event.date and next.event.window.start < last.event.window.end {
        proof none_shared_earlier(events, ordered, next.event.date, next.event.window.start)
        fail :events_overlap(next.event.date, next.event.window.start)
      }
    }

    ordered.push(next)
  }

  ordered
}

// Returns the calendar with those events in it too. Otherwise, cutting power for one of them could
// lower the baseline for another.
pub fn listed_in(calendar: Calendar, events: [PricedEvent]) -> Calendar {
  claim identical(result.holidays, calendar.holidays)
  claim every date: Date {
    every hour in 0..24 {
      result.has_event_at(date, hour)
        == (calendar.has_event_at(date, hour) or has_event_at(events, date, hour))
    }
  }

  added = events.map(priced => PastEvent { date: priced.event.date, window: priced.event.window })
  Calendar { ..calendar, past_events: calendar.past_events + added }
}

// The claims are written in terms of these definitions, which are never compiled.

pub spec fn is_during(event: Event, date: Date, hour: Int) -> Bool {
  event.date == date and event.window.start <= hour < event.window.end
}

pub spec fn has_event_at(events: [PricedEvent], date: Date, hour: Int) -> Bool {
  any priced in events { is_during(priced.event, date, hour) }
}

// The first window is over by the time that the second starts.
pub spec fn comes_before(first: Event, second: Event) -> Bool {
  epoch_day(first.date) < epoch_day(second.date)
    or (first.date == second.date and first.window.end <= second.window.start)
}

pub spec fn are_in_order(events: [PricedEvent]) -> Bool {
  every i in 0..events.size {
    every j in 0..i { comes_before(events[j].event, events[i].event) }
  }
}

pub spec fn have_same_events(a: [PricedEvent], b: [PricedEvent]) -> Bool {
  (every priced in a { b.has(priced) }) and every priced in b { a.has(priced) }
}

pub spec fn have_overlap(events: [PricedEvent]) -> Bool {
  any date: Date {
    any hour in 0..24 { is_shared(events, date, hour) }
  }
}

spec fn is_shared(events: [PricedEvent], date: Date, hour: Int) -> Bool {
  any a in events {
    any b in events {
      a != b and is_during(a.event, date, hour) and is_during(b.event, date, hour)
    }
  }
}

pub spec fn is_first_shared_hour(events: [PricedEvent], date: Date, hour: Int) -> Bool {
  is_shared(events, date, hour) and every other_date: Date {
    every other_hour in 0..24 {
      if is_earlier(other_date, other_hour, date, hour) {
        not is_shared(events, other_date, other_hour)
      }
    }
  }
}

spec fn is_earlier(date: Date, hour: Int, other_date: Date, other_hour: Int) -> Bool {
  epoch_day(date) < epoch_day(other_date) or (date == other_date and hour < other_hour)
}

// Every event that starts earlier has been put in order, so no two of those can share an hour.
proof fn none_shared_earlier(events: [PricedEvent], ordered: [PricedEvent], date: Date, hour: Int) {
  require are_in_order(ordered), is_shared(events, date, hour)
  require every priced in events {
    if is_earlier(priced.event.date, priced.event.window.start, date, hour) { ordered.has(priced) }
  }

  claim is_first_shared_hour(events, date, hour)
}
