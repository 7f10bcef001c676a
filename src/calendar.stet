// Finds the ten days that a baseline is drawn from, and any event that overlaps its morning.
import time { Date, epoch_day }
import ./day_counts { eligible_day_count }
import ./hours { Hour, Hours }
import ./problem { Problem }

const friday = 5
const first_day_number = -719_528  // This is 0000-01-01.

// The times that don't show a customer's ordinary use. The events may be in any order, with several
// on one date. No field of either type has a default, since leaving one out by accident would
// change what's paid.
pub data Calendar { holidays: Set<Date>, past_events: List<PastEvent> }

pub data PastEvent { date: Date, window: Hours }

// Returns the ten most recent eligible days before the event, newest first.
pub fn Calendar.eligible_days(self, event_date: Date) -> List<Date> fails Problem uses nothing {
  claim if succeeds { result.size == 10 and @are_most_recent(result, event_date) }
  claim fails == (@eligible_count_before(event_date) < 10)
  claim succeeds or fails :too_few_eligible_days

  event_days = Set.of(@past_events.map(past => past.date))
  var days = List<Date>()
  for number in reverse first_day_number..Int(event_date.day_number()) {
    invariant days.size < 10
    invariant days.size == range_list(number, epoch_day(event_date))
      .count(n => @is_eligible(time.date_of_epoch_day(n)))
    invariant every day in days {
      @is_eligible(day) and number <= epoch_day(day) < epoch_day(event_date)
    }

    invariant is_newest_first(days)
    invariant every day: Date {
      if @is_eligible(day) and number <= epoch_day(day) < epoch_day(event_date) { days.has(day) }
    }

    day = Date.from_day_number(number)
    if day.weekday() > friday or @holidays.has(day) or event_days.has(day) { continue }
    days.push(day)
    if days.size == eligible_day_count { return days }
  }

  fail :too_few_eligible_days
}

// Returns the earliest of those hours that's in the window of an event on that date.
pub fn first_event_hour(calendar: Calendar, date: Date, hours: Hours) -> Hour? {
  claim (result is none) == calendar.is_clear(date, hours)
  claim if result is some(hour) { calendar.is_first_event_hour(hour, date, hours) }

  overlapping = calendar.past_events.filter(
    past => past.date == date and past.window.start < hours.end and hours.start < past.window.end
  )
  first = overlapping.map(past => max(past.window.start, hours.start)).min()
  prove if first is some(hour) { calendar.has_event_at(date, hour) }
  first
}

// The claims are written in terms of these definitions, which are never compiled.

pub spec fn Calendar.is_eligible(self, day: Date) -> Bool {
  1 <= time.weekday_of(day) <= 5
    and not @holidays.has(day)
    and every past in @past_events { past.date != day }
}

pub spec fn Calendar.has_event_at(self, date: Date, hour: Int) -> Bool {
  any past in @past_events {
    past.date == date and past.window.start <= hour < past.window.end
  }
}

pub spec fn Calendar.is_clear(self, date: Date, hours: Hours) -> Bool {
  every hour in hours.start..hours.end { not @has_event_at(date, hour) }
}

pub spec fn Calendar.is_first_event_hour(self, hour: Int, date: Date, hours: Hours) -> Bool {
  hours.start <= hour < hours.end
    and @has_event_at(date, hour)
    and every earlier in hours.start..hour { not @has_event_at(date, earlier) }
}

// The days are eligible, different and before the event, and no eligible day was passed over for an
// older one.
pub spec fn Calendar.are_most_recent(self, days: [Date], event_date: Date) -> Bool {
  is_newest_first(days)
    and (every day in days { @is_eligible(day) and epoch_day(day) < epoch_day(event_date) })
    and every other: Date {
      if @is_eligible(other) and epoch_day(other) < epoch_day(event_date) and not days.has(other) {
        every day in days { epoch_day(other) < epoch_day(day) }
      }
    }
}

pub spec fn is_newest_first(days: [Date]) -> Bool {
  every i in 0..days.size {
    every j in 0..i { epoch_day(days[j]) > epoch_day(days[i]) }
  }
}

pub spec fn Calendar.eligible_count_before(self, event_date: Date) -> Int {
  range_list(-719_528, epoch_day(event_date)).count(n => @is_eligible(time.date_of_epoch_day(n)))
}
