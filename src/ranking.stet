// Chooses the five days that are averaged.
import time { Date, epoch_day }
import ./calendar { is_newest_first }
import ./day_counts { chosen_day_count }
import ./hours { Hours }
import ./meter { Meter }

data DayTotal { date: Date, total: Int }

// Returns the five days with the highest use over the window, highest first. A tie goes to the more
// recent day. Every day's window has to be known, since any of them might have been the highest.
pub fn highest_days(meter: Meter, days: [Date], window: Hours) -> List<Date> {
  proved require days.size == 10 and is_newest_first(days)

  // A proof that compares two meters has to know that this call ends.
  claim never panics
  claim terminates

  claim succeeds == every day in days { meter.covers(day, window) }
  claim if succeeds {
    result.size == 5 and are_highest(result, days, meter, window)
  }

  claim if fails problem { meter.has_problem(problem, days, window.start, window.end) }

  var totals = List<DayTotal>()
  for at, date in days {
    invariant totals.size == at

    totals.push(DayTotal { date, total: meter.total(date, window) })
  }

  totals.sort_by(day => (-day.total, -day.date.day_number()))
  totals[..chosen_day_count].map(day => day.date)
}

// The claims are written in terms of these definitions, which are never compiled.

// The chosen days are different ones from among `days`, in order, and beat all of the others.
pub spec fn are_highest(chosen: [Date], days: [Date], meter: Meter, window: Hours) -> Bool {
  (every day in chosen { days.has(day) })
    and (every i in 0..chosen.size {
      every j in 0..i { outranks(chosen[j], chosen[i], meter, window) }
    })
    and every other in days {
      chosen.has(other) or every day in chosen { outranks(day, other, meter, window) }
    }
}

spec fn outranks(day: Date, other: Date, meter: Meter, window: Hours) -> Bool {
  lead = meter.use_over(day, window) - meter.use_over(other, window)
  lead > 0 or (lead == 0 and epoch_day(day) > epoch_day(other))
}
