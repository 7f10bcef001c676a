// Settles one customer's season of events, by pricing what each saved against its capped baseline.

pub module

must be proved
must not panic
must terminate

import ./baseline { Calendar, Meter }
import ./src/line
import ./src/refusal
import ./src/schedule
import ./src/statement { Basis, are_bases_for, prevents_statement, settles }

pub type HourlyReduction = line.HourlyReduction
pub type Line = line.Line
pub type Outcome = line.Outcome
pub type Paid = line.Paid
pub type Price = schedule.Price
pub type PricedEvent = schedule.PricedEvent
pub type Refusal = refusal.Refusal
pub type Statement = statement.Statement

// Returns a line for each different event, with the totals. The events may be in any order, and all
// count as listed in the calendar. One that can't be settled is held, and the rest are still paid.
pub fn settle(meter: Meter, calendar: Calendar, events: [PricedEvent]) -> Statement fails Refusal
    uses nothing {
  claim if succeeds { result.cap is :capped }
  claim if succeeds { settles(result, meter, calendar, events, bases_for) }
  claim if fails refusal {
    prevents_statement(refusal, meter, calendar, events, bases_for)
  }

  statement.settle(meter, :capped, bases_for(meter, calendar, events))
}

// The prover can't tell that two calls are the same if they pass a function. So this one has a
// name, which the claims above and proved.stet use.
internal fn bases_for(meter: Meter, calendar: Calendar, events: [PricedEvent]) -> List<Basis>
    fails Refusal {
  claim succeeds == schedule.in_order(events) succeeds
  claim if succeeds {
    are_bases_for(result, meter, calendar, events, baseline.capped)
  }

  statement.find_bases(meter, calendar, events, baseline.capped)
}
