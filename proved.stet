// Proves rules that compare two calls. This file has no `pub module` line, so the package's users
// can't import it.

must be proved

import time { Date, epoch_day }
import ./baseline {
  Baseline, Calendar, Cap, Event, Hour, Hours, Meter, Problem, QuarterReading, Reading,
}
import ./season { Line, PricedEvent, Statement }
import ./src/line
import ./src/meter { have_conflict, quarter_sum }
import ./src/ranking { are_highest }
import ./src/schedule
import ./src/statement { Basis, are_lines_for, is_too_large }
import ./uncapped_season

// Using less during the windows of the season's events never lowers the payment for any of them.
pub proof fn using_less_never_pays_less(
  usual: Meter,
  cut: Meter,
  calendar: Calendar,
  events: [PricedEvent],
) {
  require keeps_readings(usual, cut), only_cuts_during(events, usual, cut)

  claim if season.settle(usual, calendar, events) returns first
      and season.settle(cut, calendar, events) returns second {
    pays_at_least(second, first)
  }

  claim if uncapped_season.settle(usual, calendar, events) returns first
      and uncapped_season.settle(cut, calendar, events) returns second {
    pays_at_least(second, first)
  }

  season_pays_no_less(:capped, usual, cut, calendar, events)
  season_pays_no_less(:uncapped, usual, cut, calendar, events)
}

// Returns the statement that has that mark, so that one lemma serves for both.
spec fn statement_for(
  cap: Cap,
  meter: Meter,
  calendar: Calendar,
  events: [PricedEvent],
) -> Statement? {
  if cap is :capped and season.settle(meter, calendar, events) returns bill { return bill }
  if cap is :uncapped and uncapped_season.settle(meter, calendar, events) returns bill {
    return bill
  }

  none
}

proof fn season_pays_no_less(
  cap: Cap,
  usual: Meter,
  cut: Meter,
  calendar: Calendar,
  events: [PricedEvent],
) {
  require keeps_readings(usual, cut), only_cuts_during(events, usual, cut)

  claim if statement_for(cap, usual, calendar, events) is some(first)
      and statement_for(cap, cut, calendar, events) is some(second) {
    pays_at_least(second, first)
  }

  if schedule.in_order(events) returns ordered
      and schedule.listed_in(calendar, ordered) returns listed {
    prove every priced in ordered { agree_on_ordinary_use(usual, cut, listed, priced.event) } by {
      cuts_are_not_ordinary_use(usual, cut, calendar, events, priced.event)
    }

    if statement_for(cap, usual, calendar, events) is some(first)
        and statement_for(cap, cut, calendar, events) is some(second) {
      prove every i, before in first.lines { pays_line_at_least(second.lines[i], before) } by {
        baseline_is_kept(usual, cut, listed, ordered[i].event)
        only_ordinary_use_counts(usual, cut, listed, ordered[i].event)
        if before.outcome is :paid(paid) {
          prove second.lines[i].is_against(cut, paid.baseline)
          line_pays_no_less(before, second.lines[i], usual, cut, paid.baseline)
        }
      }
    }
  }
}

proof fn cuts_are_not_ordinary_use(
  usual: Meter,
  cut: Meter,
  calendar: Calendar,
  events: [PricedEvent],
  event: Event,
) {
  require only_cuts_during(events, usual, cut)

  claim if schedule.in_order(events) returns ordered
      and schedule.listed_in(calendar, ordered) returns listed {
    agree_on_ordinary_use(usual, cut, listed, event)
  }
}

spec fn only_cuts_during(events: [PricedEvent], usual: Meter, cut: Meter) -> Bool {
  every day: Date {
    every hour in 0..24 {
      if schedule.has_event_at(events, day, hour) {
        cut.use_at(day, hour) <= usual.use_at(day, hour)
      } else {
        cut.use_at(day, hour) == usual.use_at(day, hour)
      }
    }
  }
}

spec fn pays_at_least(second: Statement, first: Statement) -> Bool {
  second.lines.size == first.lines.size
    and every i, before in first.lines { pays_line_at_least(second.lines[i], before) }
}

spec fn pays_line_at_least(after: Line, before: Line) -> Bool {
  after.event == before.event
    and if before.outcome is :paid(was) {
      after.outcome is :paid(now) and now.payment >= was.payment
    }
}

proof fn line_pays_no_less(before: Line, after: Line, usual: Meter, cut: Meter, found: Baseline) {
  require before.is_against(usual, found), after.is_against(cut, found), before.price == after.price
  require keeps_readings(usual, cut)
  require every day: Date {
    every hour in 0..24 { cut.use_at(day, hour) <= usual.use_at(day, hour) }
  }

  claim pays_line_at_least(after, before)

  spec date = found.event.date
  sum_le(
    found.hours,
    row => row.adjusted - usual.use_at(date, row.hour),
    row => row.adjusted - cut.use_at(date, row.hour),
  )
}

// Cutting power during the calendar's events can't lower the customer's baseline for any event, on
// the same day or another.
pub proof fn cutting_power_costs_nothing(
  usual: Meter,
  cut: Meter,
  calendar: Calendar,
  event: Event,
) {
  require every day: Date {
    every hour in 0..24 {
      calendar.has_event_at(day, hour) or usual.use_at(day, hour) == cut.use_at(day, hour)
    }
  }

  claim if baseline.capped(usual, calendar, event) returns first
      and baseline.capped(cut, calendar, event) returns second {
    first == second
  }

  claim if baseline.uncapped(usual, calendar, event) returns first
      and baseline.uncapped(cut, calendar, event) returns second {
    first == second
  }

  only_ordinary_use_counts(usual, cut, calendar, event)
}

// Nor can it get a baseline refused, so long as no reading goes missing or into conflict.
pub proof fn baseline_is_kept(usual: Meter, cut: Meter, calendar: Calendar, event: Event) {
  require agree_on_ordinary_use(usual, cut, calendar, event), keeps_readings(usual, cut)

  claim if baseline.capped(usual, calendar, event) returns _ {
    not baseline.capped(cut, calendar, event) fails
  }

  claim if baseline.uncapped(usual, calendar, event) returns _ {
    not baseline.uncapped(cut, calendar, event) fails
  }

  only_ordinary_use_counts(usual, cut, calendar, event)
  if baseline.capped(usual, calendar, event) returns first
      and calendar.eligible_days(event.date) returns days {
    same_eligible_days(first.eligible_days, days, calendar, event.date, 10)
    if baseline.capped(cut, calendar, event) fails problem {
      nothing_prevents(problem, first, usual, cut, calendar, event)
    }

    if baseline.uncapped(cut, calendar, event) fails problem {
      nothing_prevents(problem, first, usual, cut, calendar, event)
    }
  }
}

// The second meter would choose the same days, and it knows every hour that's needed on them.
proof fn nothing_prevents(
  problem: Problem,
  first: Baseline,
  usual: Meter,
  cut: Meter,
  calendar: Calendar,
  event: Event,
) {
  require agree_on_ordinary_use(usual, cut, calendar, event), keeps_readings(usual, cut)
  require first.is_drawn_from(usual, calendar, event)
  require calendar.eligible_days(event.date) returns same and first.eligible_days == same

  claim not baseline.prevents_baseline(problem, cut, calendar, event)

  spec days = first.eligible_days
  prove every day in days {
    usual.use_over(day, event.window) == cut.use_over(day, event.window)
  }

  prove are_highest(first.chosen_days, days, cut, event.window)
  prove every day in days { cut.covers(day, event.window) }
  if ranking.highest_days(cut, days, event.window) returns chosen {
    same_chosen_days(first.chosen_days, chosen, days, cut, event.window, 5)
    prove first.chosen_days == chosen
    prove not cut.has_problem(
      problem,
      [event.date] + chosen,
      event.morning.start,
      event.morning.end,
    )
  }
}

spec fn keeps_readings(usual: Meter, cut: Meter) -> Bool {
  every day: Date {
    every hour in 0..24 {
      if usual.knows(day, hour) { cut.knows(day, hour) }
    }
  }
}

// A baseline only depends on ordinary use. This also covers the event's own window, whether or not
// the calendar lists it.
pub proof fn only_ordinary_use_counts(a: Meter, b: Meter, calendar: Calendar, event: Event) {
  require agree_on_ordinary_use(a, b, calendar, event)

  claim if baseline.capped(a, calendar, event) returns first
      and baseline.capped(b, calendar, event) returns second {
    first == second
  }

  claim if baseline.uncapped(a, calendar, event) returns first
      and baseline.uncapped(b, calendar, event) returns second {
    first == second
  }

  if baseline.capped(a, calendar, event) returns first
      and baseline.capped(b, calendar, event) returns second {
    same_before_adjusting(first, second, a, b, calendar, event)
  }

  if baseline.uncapped(a, calendar, event) returns first
      and baseline.uncapped(b, calendar, event) returns second {
    same_before_adjusting(first, second, a, b, calendar, event)
  }
}

// The meters may differ on the event day during a listed event or once the window has started, on
// any later day, and on earlier weekends, holidays and event days.
spec fn agree_on_ordinary_use(a: Meter, b: Meter, calendar: Calendar, event: Event) -> Bool {
  (every hour in 0..event.window.start {
    calendar.has_event_at(event.date, hour)
      or a.use_at(event.date, hour) == b.use_at(event.date, hour)
  })
    and every day: Date {
      if calendar.is_eligible(day) and epoch_day(day) < epoch_day(event.date) {
        every hour in 0..24 { a.use_at(day, hour) == b.use_at(day, hour) }
      }
    }
}

// The adjusted figures are worked out from these parts alone, so they then agree too.
proof fn same_before_adjusting(
  first: Baseline,
  second: Baseline,
  a: Meter,
  b: Meter,
  calendar: Calendar,
  event: Event,
) {
  require agree_on_ordinary_use(a, b, calendar, event)
  require first.is_drawn_from(a, calendar, event), second.is_drawn_from(b, calendar, event)

  claim first.eligible_days == second.eligible_days and first.chosen_days == second.chosen_days
  claim first.mornings == second.mornings
  claim every i, row in first.hours { row.unadjusted == second.hours[i].unadjusted }

  same_eligible_days(first.eligible_days, second.eligible_days, calendar, event.date, 10)
  prove first.eligible_days == second.eligible_days
  spec days = first.eligible_days
  prove every day in days {
    a.use_over(day, event.window) == b.use_over(day, event.window)
  }

  prove are_highest(second.chosen_days, days, a, event.window)
  same_chosen_days(first.chosen_days, second.chosen_days, days, a, event.window, 5)
  prove first.chosen_days == second.chosen_days
  same_use_over(a, b, event.date, event.morning)
  prove every day in first.chosen_days {
    a.use_over(day, event.morning) == b.use_over(day, event.morning)
  }

  prove every i, row in first.hours { row.unadjusted == second.hours[i].unadjusted } by {
    sum_same(first.chosen_days, day => a.use_at(day, row.hour), day => b.use_at(day, row.hour))
  }
}

proof fn same_use_over(a: Meter, b: Meter, day: Date, hours: Hours) {
  require every hour in hours.start..hours.end { a.use_at(day, hour) == b.use_at(day, hour) }
  claim a.use_over(day, hours) == b.use_over(day, hours)
}

// Only one list of a given size can be the most recent days, and the next lemma shows the same of
// the highest. Each goes by induction on the first `count` days.
proof fn same_eligible_days(
  first: [Date],
  second: [Date],
  calendar: Calendar,
  event_date: Date,
  count: Int,
) {
  require 0 <= count <= first.size, first.size == second.size
  require calendar.are_most_recent(first, event_date), calendar.are_most_recent(second, event_date)
  claim every i in 0..count { first[i] == second[i] }

  if count > 0 {
    same_eligible_days(first, second, calendar, event_date, count - 1)
  }
}

proof fn same_chosen_days(
  first: [Date],
  second: [Date],
  days: [Date],
  meter: Meter,
  window: Hours,
  count: Int,
) {
  require 0 <= count <= first.size, first.size == second.size
  require are_highest(first, days, meter, window), are_highest(second, days, meter, window)
  claim every i in 0..count { first[i] == second[i] }

  if count > 0 {
    same_chosen_days(first, second, days, meter, window, count - 1)
  }
}

// Readings that record the same use make meters that are alike, whether by the hour or the quarter.
pub proof fn same_use_makes_like_meters(hourly: [Reading], quarters: [QuarterReading]) {
  require record_same_use(hourly, quarters)
  claim Meter.of(hourly).is_like(Meter.of_quarter_hours(quarters))
}

// An hourly reading is the sum of its four quarters. The lists may have gaps and conflicts, so long
// as those are in the same hours.
spec fn record_same_use(hourly: [Reading], quarters: [QuarterReading]) -> Bool {
  every date: Date {
    every hour: Hour {
      if have_conflict(quarters, date, hour) {
        any a in hourly {
          any b in hourly { is_for(a, date, hour) and is_for(b, date, hour) and a != b }
        }
      } else if quarter_sum(quarters, date, hour) is some(total) {
        (any reading in hourly { is_for(reading, date, hour) }) and every reading in hourly {
          if is_for(reading, date, hour) { reading.watt_hours == total }
        }
      } else {
        every reading in hourly { not is_for(reading, date, hour) }
      }
    }
  }
}

spec fn is_for(reading: Reading, date: Date, hour: Int) -> Bool {
  reading.date == date and reading.hour == hour
}

// Neither the order of the readings nor how often each is given makes any difference to a meter.
pub proof fn order_of_hours_is_ignored(a: [Reading], b: [Reading]) {
  require every reading in a { b.has(reading) }, every reading in b { a.has(reading) }
  claim Meter.of(a).is_like(Meter.of(b))
}

pub proof fn order_of_quarters_is_ignored(a: [QuarterReading], b: [QuarterReading]) {
  require every reading in a { b.has(reading) }, every reading in b { a.has(reading) }
  claim Meter.of_quarter_hours(a).is_like(Meter.of_quarter_hours(b))
}

// Losing readings can't make it seem that less was used, which would be paid for as a saving.
pub proof fn lost_quarters_save_nothing(
  all: [QuarterReading],
  fewer: [QuarterReading],
  date: Date,
  hour: Hour,
) {
  require every reading in fewer { all.has(reading) }

  claim if Meter.of_quarter_hours(all).reading(date, hour) returns used
      and Meter.of_quarter_hours(fewer).reading(date, hour) returns seen {
    seen == used
  }
}

// Meters that are alike give the same baselines. If one is refused, so is the other.
pub proof fn like_meters_give_same_baselines(a: Meter, b: Meter, calendar: Calendar, event: Event) {
  require a.is_like(b)

  claim baseline.capped(a, calendar, event) succeeds == baseline.capped(b, calendar, event) succeeds
  claim if baseline.capped(a, calendar, event) returns first
      and baseline.capped(b, calendar, event) returns second {
    first == second
  }

  claim baseline.uncapped(a, calendar, event) succeeds
    == baseline.uncapped(b, calendar, event) succeeds
  claim if baseline.uncapped(a, calendar, event) returns first
      and baseline.uncapped(b, calendar, event) returns second {
    first == second
  }

  only_ordinary_use_counts(a, b, calendar, event)
  baseline_is_kept(a, b, calendar, event)
  baseline_is_kept(b, a, calendar, event)
}

// They give the same payments too, and if one's statement is refused, so is the other's.
pub proof fn like_meters_pay_the_same(
  a: Meter,
  b: Meter,
  calendar: Calendar,
  events: [PricedEvent],
) {
  require a.is_like(b)

  claim season.settle(a, calendar, events) succeeds == season.settle(b, calendar, events) succeeds
  claim if season.settle(a, calendar, events) returns first
      and season.settle(b, calendar, events) returns second {
    pay_the_same(first, second)
  }

  claim uncapped_season.settle(a, calendar, events) succeeds
    == uncapped_season.settle(b, calendar, events) succeeds
  claim if uncapped_season.settle(a, calendar, events) returns first
      and uncapped_season.settle(b, calendar, events) returns second {
    pay_the_same(first, second)
  }

  season_pays_the_same(:capped, a, b, calendar, events)
  season_pays_the_same(:uncapped, a, b, calendar, events)
}

// Returns what the season with that mark finds, so that one lemma serves for both.
spec fn bases_for(
  cap: Cap,
  meter: Meter,
  calendar: Calendar,
  events: [PricedEvent],
) -> List<Basis>? {
  if cap is :capped and season.bases_for(meter, calendar, events) returns bases { return bases }
  if cap is :uncapped and uncapped_season.bases_for(meter, calendar, events) returns bases {
    return bases
  }

  none
}

proof fn season_pays_the_same(
  cap: Cap,
  a: Meter,
  b: Meter,
  calendar: Calendar,
  events: [PricedEvent],
) {
  require a.is_like(b)

  claim if bases_for(cap, a, calendar, events) is some(first)
      and bases_for(cap, b, calendar, events) is some(second) {
    pay_alike(a, b, first, second)
  }

  if schedule.in_order(events) returns ordered
      and schedule.listed_in(calendar, ordered) returns listed
      and bases_for(cap, a, calendar, events) is some(first)
      and bases_for(cap, b, calendar, events) is some(second) {
    prove every i in 0..first.size { are_alike(first[i], second[i]) } by {
      like_meters_give_same_baselines(a, b, listed, ordered[i].event)
    }

    like_bases_pay_the_same(a, b, first, second)
  }
}

// Either both statements are too large, or they pay the same.
spec fn pay_alike(a: Meter, b: Meter, first: [Basis], second: [Basis]) -> Bool {
  is_too_large(a, first) == is_too_large(b, second) and every one: Statement {
    every other: Statement {
      if are_lines_for(one.lines, a, first) and are_lines_for(other.lines, b, second) {
        pay_the_same(one, other)
      }
    }
  }
}

// The same lines are paid, for the same savings and the same amounts.
spec fn pay_the_same(first: Statement, second: Statement) -> Bool {
  first.total_saving == second.total_saving
    and first.total_payment == second.total_payment
    and first.lines.size == second.lines.size
    and every i, one in first.lines {
      other = second.lines[i]
      one.event == other.event
        and (one.outcome is :paid(_)) == (other.outcome is :paid(_))
        and one.paid_saving() == other.paid_saving()
        and one.paid_cents() == other.paid_cents()
    }
}

// They only differ in the problem that they give, if both baselines were refused.
spec fn are_alike(first: Basis, second: Basis) -> Bool {
  first.priced == second.priced
    and (first.answer == second.answer
      or (first.answer is :refused(_) and second.answer is :refused(_)))
}

proof fn like_bases_pay_the_same(a: Meter, b: Meter, first: [Basis], second: [Basis]) {
  require a.is_like(b), first.size == second.size
  require every i in 0..first.size { are_alike(first[i], second[i]) }

  claim pay_alike(a, b, first, second)

  prove every i in 0..first.size { first[i].saving(a) == second[i].saving(b) } by {
    if first[i].answer is :found(found) { same_saving(a, b, found) }
  }

  prove first.map(basis => basis.saving(a)) == second.map(basis => basis.saving(b))
  prove first.map(basis => basis.payment(a)) == second.map(basis => basis.payment(b))

  prove every one: Statement {
    every other: Statement {
      if are_lines_for(one.lines, a, first) and are_lines_for(other.lines, b, second) {
        pay_the_same(one, other)
      }
    }
  } by {
    if are_lines_for(one.lines, a, first) and are_lines_for(other.lines, b, second) {
      lines_add_up(one, a, first)
      lines_add_up(other, b, second)
    }
  }
}

proof fn lines_add_up(bill: Statement, meter: Meter, bases: [Basis]) {
  require are_lines_for(bill.lines, meter, bases)

  claim every i, entry in bill.lines {
    entry.paid_saving() == bases[i].saving(meter) and entry.paid_cents() == bases[i].payment(meter)
  }

  claim bill.total_saving == bases.sum(basis => basis.saving(meter))
  claim bill.total_payment == bases.sum(basis => basis.payment(meter))
}

proof fn same_saving(a: Meter, b: Meter, found: Baseline) {
  require a.is_like(b)
  claim line.exact_saving(a, found) == line.exact_saving(b, found)
}
