// Settles one customer's season of events, by pricing what each saved against its capped baseline.

pub module

must be proved
must not panic
must terminate

import ./baseline { Calendar, Meter }
import ./src/line
import ./src/refusal
import ./src/schedule
import ./src/statement

pub type HourlyReduction = line.HourlyReduction
pub type Line = line.Line
pub type Outcome = line.Outcome
pub type Paid = line.Paid
pub type Price = schedule.Price
pub type PricedEvent = schedule.PricedEvent
pub type Refusal = refusal.Refusal
pub type Statement = statement.Statement

// Returns a line for each different event, with the totals. The events may be in any order, and all
// count as listed in the calendar. One that can't be settled is held, and the rest are still paid.
pub fn settle(meter: Meter, calendar: Calendar, events: [PricedEvent]) -> Statement fails Refusal
    uses nothing {
  statement.settle(meter, calendar, events, :capped, baseline.capped)
}
