// The rules that say that cutting power never costs a customer. Their numbers are those of
// NOTES.md, and their lemmas are in cutting_power_lemmas.stet.
part of proved

// Rule 8. Cutting power during the calendar's events can't lower the customer's baseline for any
// event, on the same day or another.
pub proof fn cutting_power_costs_nothing(
  usual: Meter,
  cut: Meter,
  calendar: Calendar,
  event: Event,
) {
  require every day: Date {
    every hour in 0..24 {
      calendar.has_event_at(day, hour) or usual.use_at(day, hour) == cut.use_at(day, hour)
    }
  }

  claim if baseline.capped(usual, calendar, event) returns first
      and baseline.capped(cut, calendar, event) returns second {
    first == second
  }

  claim if baseline.uncapped(usual, calendar, event) returns first
      and baseline.uncapped(cut, calendar, event) returns second {
    first == second
  }

  only_ordinary_use_counts(usual, cut, calendar, event)
}

// Rule 8. A baseline only depends on ordinary use. This also covers the event's own window, whether
// or not the calendar lists it.
pub proof fn only_ordinary_use_counts(a: Meter, b: Meter, calendar: Calendar, event: Event) {
  require agree_on_ordinary_use(a, b, calendar, event)

  claim if baseline.capped(a, calendar, event) returns first
      and baseline.capped(b, calendar, event) returns second {
    first == second
  }

  claim if baseline.uncapped(a, calendar, event) returns first
      and baseline.uncapped(b, calendar, event) returns second {
    first == second
  }

  if baseline.capped(a, calendar, event) returns first
      and baseline.capped(b, calendar, event) returns second {
    same_before_adjusting(first, second, a, b, calendar, event)
  }

  if baseline.uncapped(a, calendar, event) returns first
      and baseline.uncapped(b, calendar, event) returns second {
    same_before_adjusting(first, second, a, b, calendar, event)
  }
}

// Use that isn't ordinary can't get a baseline refused either, so long as no reading goes missing
// or into conflict.
pub proof fn baseline_is_kept(usual: Meter, cut: Meter, calendar: Calendar, event: Event) {
  require agree_on_ordinary_use(usual, cut, calendar, event), keeps_readings(usual, cut)

  claim if baseline.capped(usual, calendar, event) returns _ {
    not baseline.capped(cut, calendar, event) fails
  }

  claim if baseline.uncapped(usual, calendar, event) returns _ {
    not baseline.uncapped(cut, calendar, event) fails
  }

  only_ordinary_use_counts(usual, cut, calendar, event)
  if baseline.capped(usual, calendar, event) returns first
      and calendar.eligible_days(event.date) returns days {
    same_eligible_days(first.eligible_days, days, calendar, event.date, 10)
    if baseline.capped(cut, calendar, event) fails problem {
      nothing_prevents(problem, first, usual, cut, calendar, event)
    }

    if baseline.uncapped(cut, calendar, event) fails problem {
      nothing_prevents(problem, first, usual, cut, calendar, event)
    }
  }
}

// Rule 12. Using less during the windows of the season's events never lowers the payment for any of
// them.
pub proof fn using_less_never_pays_less(
  usual: Meter,
  cut: Meter,
  calendar: Calendar,
  events: [PricedEvent],
) {
  require keeps_readings(usual, cut), only_cuts_during(events, usual, cut)

  claim if season.settle(usual, calendar, events) returns first
      and season.settle(cut, calendar, events) returns second {
    pays_at_least(second, first)
  }

  claim if uncapped_season.settle(usual, calendar, events) returns first
      and uncapped_season.settle(cut, calendar, events) returns second {
    pays_at_least(second, first)
  }

  season_pays_no_less(:capped, usual, cut, calendar, events)
  season_pays_no_less(:uncapped, usual, cut, calendar, events)
}

// The rules are written in terms of these definitions.

// The meters may differ on the event day during a listed event or once the window has started, on
// any later day, and on earlier weekends, holidays and event days.
spec fn agree_on_ordinary_use(a: Meter, b: Meter, calendar: Calendar, event: Event) -> Bool {
  (every hour in 0..event.window.start {
    calendar.has_event_at(event.date, hour)
      or a.use_at(event.date, hour) == b.use_at(event.date, hour)
  })
    and every day: Date {
      if calendar.is_eligible(day) and epoch_day(day) < epoch_day(event.date) {
        every hour in 0..24 { a.use_at(day, hour) == b.use_at(day, hour) }
      }
    }
}

// No reading has gone missing or into conflict.
spec fn keeps_readings(usual: Meter, cut: Meter) -> Bool {
  every day: Date {
    every hour in 0..24 {
      if usual.knows(day, hour) { cut.knows(day, hour) }
    }
  }
}

spec fn only_cuts_during(events: [PricedEvent], usual: Meter, cut: Meter) -> Bool {
  every day: Date {
    every hour in 0..24 {
      if schedule.has_event_at(events, day, hour) {
        cut.use_at(day, hour) <= usual.use_at(day, hour)
      } else {
        cut.use_at(day, hour) == usual.use_at(day, hour)
      }
    }
  }
}

spec fn pays_at_least(second: Statement, first: Statement) -> Bool {
  second.lines.size == first.lines.size
    and every i, before in first.lines { pays_line_at_least(second.lines[i], before) }
}

spec fn pays_line_at_least(after: Line, before: Line) -> Bool {
  after.event == before.event
    and if before.outcome is :paid(was) {
      after.outcome is :paid(now) and now.payment >= was.payment
    }
}
