// Computes what a customer would have used during a peak event, from the highest five of the ten
// most recent eligible weekdays.

pub module

must be proved
must not panic
must terminate

import time { Date }
import ./src/adjustment
import ./src/average
import ./src/calendar as calendars
import ./src/hours
import ./src/meter as meters
import ./src/problem
import ./src/ranking

// A ban only names `uncapped`, so no other call may scale a figure without capping it.
claim never uses adjustment.scale except [uncapped, adjustment.adjust_within_cap]

pub type Calendar = calendars.Calendar
pub type Hour = hours.Hour
pub type Hours = hours.Hours
pub type Meter = meters.Meter
pub type Minute = meters.Minute
pub type MorningTotals = adjustment.MorningTotals
pub type PastEvent = calendars.PastEvent
pub type Problem = problem.Problem
pub type QuarterReading = meters.QuarterReading
pub type QuarterWattHours = meters.QuarterWattHours
pub type Reading = meters.Reading
pub type WattHours = meters.WattHours

// The morning can't run into the window, or cutting power would lower the customer's own baseline.
pub data Event { date: Date, morning: Hours, window: Hours }
  where morning.end <= window.start, "the morning has to end by the time the window starts"

// One hour of the event window, in watt-hours before and after the morning adjustment. It has a
// mark of its own, since it may be printed or saved without its baseline.
pub data HourlyBaseline { hour: Hour, unadjusted: WattHours, adjusted: Int, cap: Cap }

// Whether the morning adjustment was held to twenty percent.
pub type Cap = capped | uncapped

// The figures for an event, with what they were drawn from. Only this module can make or change
// one.
pub type Baseline {
  pub readonly cap: Cap,
  pub readonly event: Event,
  pub readonly eligible_days: List<Date>,  // There are ten, newest first.
  pub readonly chosen_days: List<Date>,    // There are five, highest first.
  pub readonly mornings: MorningTotals,
  pub readonly hours: List<HourlyBaseline>,
}
  // No figure is outside the cap unless its baseline is marked as uncapped.
  claim @cap is :uncapped
    or every row in @hours { adjustment.is_within_cap(row.adjusted, row.unadjusted) }
  // Each figure carries its baseline's mark.
  claim every row in @hours { row.cap == @cap }
  // There's one figure for each hour of the window.
  claim @hours.size == @event.window.end - @event.window.start
    and every i, row in @hours { row.hour == @event.window.start + i }
  // No figure is negative, so taking a reading from one can't overflow.
  claim every row in @hours { row.adjusted >= 0 }
  // There's always an hour to settle, and a morning to adjust it by.
  claim not @hours.is_empty() and @event.morning.start < @event.morning.end

// Returns the baseline for each hour of the event window, with a morning adjustment of at most
// twenty percent. It needs the window's readings on all ten eligible days, and the morning's on the
// five chosen days and the event day. The morning can't overlap an event in the calendar.
pub fn capped(meter: Meter, calendar: Calendar, event: Event) -> Baseline fails Problem
    uses nothing {
  claim if calendar.is_clear(event.date, event.morning)
      and has_enough_data(meter, calendar, event) {
    succeeds
  }

  claim if fails problem { prevents_baseline(problem, meter, calendar, event) }
  claim if succeeds {
    result.cap is :capped and result.is_drawn_from(meter, calendar, event)
  }

  // A proof that compares two meters has to know that the search for days ended.
  claim if succeeds { calendar.eligible_days(event.date) returns _ }

  claim if succeeds {
    every row in result.hours {
      row.adjusted == adjustment.capped_figure(row.unadjusted, result.mornings)
    }
  }

  // Otherwise, cutting power for that other event would lower this one's baseline.
  if calendars.first_event_hour(calendar, event.date, event.morning) is some(hour) {
    fail :morning_overlaps_event(event.date, hour)
  }

  eligible_days = calendar.eligible_days(event.date)
  chosen_days = ranking.highest_days(meter, eligible_days, event.window)
  mornings = adjustment.morning_totals(meter, event.date, chosen_days, event.morning)

  var hours = List<HourlyBaseline>()
  for hour in event.window.start..event.window.end {
    unadjusted = average.average_at(meter, chosen_days, hour)
    adjusted = adjustment.adjust_within_cap(unadjusted, mornings)
    hours.push(HourlyBaseline { hour, unadjusted, adjusted, cap: :capped })
  }

  Baseline { cap: :capped, event, eligible_days, chosen_days, mornings, hours }
}

// Returns the baseline with the whole morning adjustment, for programs that pay on that figure.
// It's marked as uncapped even if the cap would have made no difference.
pub restricted fn uncapped(meter: Meter, calendar: Calendar, event: Event) -> Baseline fails Problem
    uses nothing {
  weakens "The morning adjustment has no cap, so a customer can raise their baseline without limit by using more that morning."

  // Without a capped baseline, there's no uncapped one.
  claim capped(meter, calendar, event) returns _
    or (fails problem and prevents_baseline(problem, meter, calendar, event))

  claim if capped(meter, calendar, event) returns base {
    succeeds == every row in base.hours {
      adjustment.has_uncapped_figure(row.unadjusted, base.mornings)
    }
  }

  claim if fails problem {
    if capped(meter, calendar, event) returns base {
      problem == adjustment.uncapped_problem(base.mornings)
    } else {
      prevents_baseline(problem, meter, calendar, event)
    }
  }

  claim if succeeds {
    result.cap is :uncapped and result.is_drawn_from(meter, calendar, event)
  }

  claim if succeeds {
    every row in result.hours {
      row.adjusted == adjustment.uncapped_figure(row.unadjusted, result.mornings)
    }
  }

  var baseline = capped(meter, calendar, event)
  baseline.cap = :uncapped
  for edit row in baseline.hours {
    row.adjusted = adjustment.adjust_without_cap(row.unadjusted, baseline.mornings)
    row.cap = :uncapped
  }

  baseline
}

// The claims are written in terms of these definitions, which are never compiled.

// This covers all of a baseline but its mark and its adjusted figures.
pub spec fn Baseline.is_drawn_from(self, meter: Meter, calendar: Calendar, event: Event) -> Bool {
  @event == event
    and calendar.is_clear(event.date, event.morning)
    and @eligible_days.size == 10
    and calendar.are_most_recent(@eligible_days, event.date)
    and (every day in @eligible_days { meter.covers(day, event.window) })
    and @chosen_days.size == 5
    and ranking.are_highest(@chosen_days, @eligible_days, meter, event.window)
    and meter.covers(event.date, event.morning)
    and (every day in @chosen_days { meter.covers(day, event.morning) })
    and @mornings.event_day == meter.use_over(event.date, event.morning)
    and @mornings.chosen_days == @chosen_days.sum(day => meter.use_over(day, event.morning))
    and @hours.size == event.window.end - event.window.start
    and every i, row in @hours {
      row.hour == event.window.start + i
        and average.is_average(row.unadjusted, meter, @chosen_days, row.hour)
        and average.is_among_readings(row.unadjusted, meter, @chosen_days, row.hour)
    }
}

// There are ten eligible days, and the meter knows the hours that could be needed.
pub spec fn has_enough_data(meter: Meter, calendar: Calendar, event: Event) -> Bool {
  meter.covers(event.date, event.morning)
    and calendar.eligible_days(event.date) returns days
    and every day in days {
      meter.covers(day, event.morning) and meter.covers(day, event.window)
    }
}

// The problem is real, and any reading that it names is one that the baseline needs. An overlap
// comes ahead of any other problem.
pub spec fn prevents_baseline(
  problem: Problem,
  meter: Meter,
  calendar: Calendar,
  event: Event,
) -> Bool {
  if not calendar.is_clear(event.date, event.morning) {
    problem is :morning_overlaps_event(date, hour)
      and date == event.date
      and calendar.is_first_event_hour(hour, date, event.morning)
  } else if calendar.eligible_days(event.date) returns days {
    if ranking.highest_days(meter, days, event.window) returns chosen {
      meter.has_problem(problem, [event.date] + chosen, event.morning.start, event.morning.end)
    } else {
      meter.has_problem(problem, days, event.window.start, event.window.end)
    }
  } else {
    problem is :too_few_eligible_days
  }
}
