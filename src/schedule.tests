import ./helpers { date, july, past_event, priced_event }
import ./hours { Hours }

test "events are ordered by date and then by start, and a repeat counts once" {
  early = priced_event(july(22), 14, 16)
  touching = priced_event(july(22), 16, 24)
  next_day = priced_event(july(23), 13, 15)
  next_year = priced_event(date("2027-01-01"), 13, 15)
  expect in_order([next_year, touching, next_day, early, touching, early])
    == [early, touching, next_day, next_year]
  expect in_order([]) == []
}

test "the earliest hour that two windows share is named" {
  events = [
    priced_event(july(23), 13, 15),
    priced_event(july(23), 14, 15),
    priced_event(july(22), 20, 21),
    priced_event(july(22), 13, 24),
    priced_event(july(22), 17, 18),
  ]

  expect in_order(events) fails :events_overlap(july(22), 17)
  expect in_order(events.reversed()) fails :events_overlap(july(22), 17)
}

test "events that differ only in price, morning or end are different" {
  usual = priced_event(july(22), 14, 16)
  other = each(
    PricedEvent { ..usual, price: 60 },
    PricedEvent { ..usual, event: Event { ..usual.event, morning: Hours { start: 9, end: 13 } } },
    priced_event(july(22), 14, 15),
  )

  expect in_order([usual, other, usual]) fails :events_overlap(july(22), 14)
}

test "the calendar gains the season's events, and keeps what it had" {
  calendar = Calendar { holidays: Set.of([july(20)]), past_events: [past_event(july(15), 9, 10)] }
  expect listed_in(calendar, [priced_event(july(22), 14, 16)]) == Calendar {
    holidays: Set.of([july(20)]),
    past_events: [past_event(july(15), 9, 10), past_event(july(22), 14, 16)],
  }
}

test "a price may be zero, and can't be negative" {
  expect Price.of(0) == 0
  expect Price.of(Int.max_value()) == Int.max_value()
  expect Price.of(-1) is none
}
