// Settles one customer's season of events, by pricing what each saved against its capped baseline.

pub module

must be proved
must not panic
must terminate

import ./baseline { Calendar, Meter }
import ./src/line
import ./src/refusal
import ./src/schedule
import ./src/statement { Basis }

pub type HourlyReduction = line.HourlyReduction
pub type Line = line.Line
pub type Outcome = line.Outcome
pub type Paid = line.Paid
pub type Price = schedule.Price
pub type PricedEvent = schedule.PricedEvent
pub type Refusal = refusal.Refusal
pub type Statement = statement.Statement

// Returns a line for each different event, with the totals. The events may be in any order, and all
// count as listed in the calendar. One that can't be settled is held, and the rest are still paid.
pub fn settle(meter: Meter, calendar: Calendar, events: [PricedEvent]) -> Statement fails Refusal
    uses nothing {
  claim if succeeds { result.cap is :capped }
  claim if bases_for(meter, calendar, events) returns bases {
    if statement.is_too_large(meter, bases) {
      fails :too_large
    } else {
      succeeds and statement.are_lines_for(result.lines, meter, bases)
    }
  }

  claim if fails :events_overlap(date, hour) { schedule.is_first_shared_hour(events, date, hour) }
  claim if schedule.have_overlap(events) { fails :events_overlap(_, _) }

  statement.settle(meter, :capped, bases_for(meter, calendar, events))
}

// Returns each different event in order, with a baseline that allows for the whole season.
// proved.stet names this, to compare the statements for two meters.
internal fn bases_for(meter: Meter, calendar: Calendar, events: [PricedEvent]) -> List<Basis>
    fails Refusal {
  claim succeeds == schedule.in_order(events) succeeds
  claim if succeeds
      and schedule.in_order(events) returns ordered
      and schedule.listed_in(calendar, ordered) returns listed {
    result.size == ordered.size and every i, basis in result {
      basis.priced == ordered[i] and match basis.baseline {
        :found(found) => baseline.capped(meter, listed, basis.priced.event) == found
        :refused(problem) => baseline.capped(meter, listed, basis.priced.event) fails problem
      }
    }
  }

  ordered = schedule.in_order(events)
  listed = schedule.listed_in(calendar, ordered)
  ordered.map(priced => Basis {
    priced,
    baseline: :found(baseline.capped(meter, listed, priced.event)) catch problem {
      :refused(problem)
    },
  })
}
