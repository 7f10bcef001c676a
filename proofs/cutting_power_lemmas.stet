// The steps toward the rules in cutting_power.stet.
part of proved

// The adjusted figures are worked out from these parts alone, so they then agree too.
proof fn same_before_adjusting(
  first: Baseline,
  second: Baseline,
  a: Meter,
  b: Meter,
  calendar: Calendar,
  event: Event,
) {
  require agree_on_ordinary_use(a, b, calendar, event)
  require first.is_drawn_from(a, calendar, event), second.is_drawn_from(b, calendar, event)

  claim first.eligible_days == second.eligible_days and first.chosen_days == second.chosen_days
  claim first.mornings == second.mornings
  claim every i, row in first.hours { row.unadjusted == second.hours[i].unadjusted }

  same_eligible_days(first.eligible_days, second.eligible_days, calendar, event.date, 10)
  prove first.eligible_days == second.eligible_days
  spec days = first.eligible_days
  prove every day in days {
    a.use_over(day, event.window) == b.use_over(day, event.window)
  }

  prove are_highest(second.chosen_days, days, a, event.window)
  same_chosen_days(first.chosen_days, second.chosen_days, days, a, event.window, 5)
  prove first.chosen_days == second.chosen_days
  same_use_over(a, b, event.date, event.morning)
  prove every day in first.chosen_days {
    a.use_over(day, event.morning) == b.use_over(day, event.morning)
  }

  prove every i, row in first.hours { row.unadjusted == second.hours[i].unadjusted } by {
    sum_same(first.chosen_days, day => a.use_at(day, row.hour), day => b.use_at(day, row.hour))
  }
}

proof fn same_use_over(a: Meter, b: Meter, day: Date, hours: Hours) {
  require every hour in hours.start..hours.end { a.use_at(day, hour) == b.use_at(day, hour) }
  claim a.use_over(day, hours) == b.use_over(day, hours)
}

// Only one list of a given size can be the most recent days, and the next lemma shows the same of
// the highest. Each goes by induction on the first `count` days.
proof fn same_eligible_days(
  first: [Date],
  second: [Date],
  calendar: Calendar,
  event_date: Date,
  count: Int,
) {
  require 0 <= count <= first.size, first.size == second.size
  require calendar.are_most_recent(first, event_date), calendar.are_most_recent(second, event_date)
  claim every i in 0..count { first[i] == second[i] }

  if count > 0 {
    same_eligible_days(first, second, calendar, event_date, count - 1)
  }
}

proof fn same_chosen_days(
  first: [Date],
  second: [Date],
  days: [Date],
  meter: Meter,
  window: Hours,
  count: Int,
) {
  require 0 <= count <= first.size, first.size == second.size
  require are_highest(first, days, meter, window), are_highest(second, days, meter, window)
  claim every i in 0..count { first[i] == second[i] }

  if count > 0 {
    same_chosen_days(first, second, days, meter, window, count - 1)
  }
}

// The second meter would choose the same days, and it knows every hour that's needed on them.
proof fn nothing_prevents(
  problem: Problem,
  first: Baseline,
  usual: Meter,
  cut: Meter,
  calendar: Calendar,
  event: Event,
) {
  require agree_on_ordinary_use(usual, cut, calendar, event), keeps_readings(usual, cut)
  require first.is_drawn_from(usual, calendar, event)
  require calendar.eligible_days(event.date) returns same and first.eligible_days == same

  claim not baseline.prevents_baseline(problem, cut, calendar, event)

  spec days = first.eligible_days
  prove every day in days {
    usual.use_over(day, event.window) == cut.use_over(day, event.window)
  }

  prove are_highest(first.chosen_days, days, cut, event.window)
  prove every day in days { cut.covers(day, event.window) }
  if ranking.highest_days(cut, days, event.window) returns chosen {
    same_chosen_days(first.chosen_days, chosen, days, cut, event.window, 5)
    prove first.chosen_days == chosen
    prove not cut.has_problem(
      problem,
      [event.date] + chosen,
      event.morning.start,
      event.morning.end,
    )
  }
}

// Returns the statement that has that mark, so that one lemma serves for both.
spec fn statement_for(
  cap: Cap,
  meter: Meter,
  calendar: Calendar,
  events: [PricedEvent],
) -> Statement? {
  if cap is :capped and season.settle(meter, calendar, events) returns bill { return bill }
  if cap is :uncapped and uncapped_season.settle(meter, calendar, events) returns bill {
    return bill
  }

  none
}

proof fn season_pays_no_less(
  cap: Cap,
  usual: Meter,
  cut: Meter,
  calendar: Calendar,
  events: [PricedEvent],
) {
  require keeps_readings(usual, cut), only_cuts_during(events, usual, cut)

  claim if statement_for(cap, usual, calendar, events) is some(first)
      and statement_for(cap, cut, calendar, events) is some(second) {
    pays_at_least(second, first)
  }

  if schedule.in_order(events) returns ordered
      and schedule.listed_in(calendar, ordered) returns listed {
    prove every priced in ordered { agree_on_ordinary_use(usual, cut, listed, priced.event) } by {
      cuts_are_not_ordinary_use(usual, cut, calendar, events, priced.event)
    }

    if statement_for(cap, usual, calendar, events) is some(first)
        and statement_for(cap, cut, calendar, events) is some(second) {
      prove every i, before in first.lines { pays_line_at_least(second.lines[i], before) } by {
        baseline_is_kept(usual, cut, listed, ordered[i].event)
        only_ordinary_use_counts(usual, cut, listed, ordered[i].event)
        if before.outcome is :paid(paid) {
          prove second.lines[i].is_against(cut, paid.baseline)
          line_pays_no_less(before, second.lines[i], usual, cut, paid.baseline)
        }
      }
    }
  }
}

proof fn cuts_are_not_ordinary_use(
  usual: Meter,
  cut: Meter,
  calendar: Calendar,
  events: [PricedEvent],
  event: Event,
) {
  require only_cuts_during(events, usual, cut)

  claim if schedule.in_order(events) returns ordered
      and schedule.listed_in(calendar, ordered) returns listed {
    agree_on_ordinary_use(usual, cut, listed, event)
  }
}

proof fn line_pays_no_less(before: Line, after: Line, usual: Meter, cut: Meter, found: Baseline) {
  require before.is_against(usual, found), after.is_against(cut, found), before.price == after.price
  require keeps_readings(usual, cut)
  require every day: Date {
    every hour in 0..24 { cut.use_at(day, hour) <= usual.use_at(day, hour) }
  }

  claim pays_line_at_least(after, before)

  spec date = found.event.date
  sum_le(
    found.hours,
    row => row.adjusted - usual.use_at(date, row.hour),
    row => row.adjusted - cut.use_at(date, row.hour),
  )
}
