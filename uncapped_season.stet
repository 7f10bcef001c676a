// Settles a season against uncapped baselines, for programs that pay on that figure.
//
// A ban on `baseline.uncapped` stops any program that loads a use of it, whether or not that's
// called. So this has to stay a module of its own, which nothing that a capped program loads may
// import. That's why `settle` is written out again here, and isn't an option of `season.settle`.
// Its steps and the terms of its claims are shared, in src/statement.stet.

pub module

must be proved
must not panic
must terminate

import ./baseline { Calendar, Meter }
import ./season { PricedEvent, Refusal, Statement }
import ./src/schedule
import ./src/statement { Basis, are_bases_for, prevents_statement, settles }

// Does the same as `season.settle`, with the whole morning adjustment. The statement is marked as
// uncapped even if the cap would have made no difference.
pub restricted fn settle(meter: Meter, calendar: Calendar, events: [PricedEvent]) -> Statement
    fails Refusal uses baseline.uncapped {
  weakens "The morning adjustment has no cap, so a customer can raise their payment without limit by using more that morning."

  claim if succeeds { result.cap is :uncapped }
  claim if succeeds { settles(result, meter, calendar, events, bases_for) }
  claim if fails refusal {
    prevents_statement(refusal, meter, calendar, events, bases_for)
  }

  statement.settle(meter, :uncapped, bases_for(meter, calendar, events))
}

// The prover can't tell that two calls are the same if they pass a function. So this one has a
// name, which the claims above and proved.stet use.
internal fn bases_for(meter: Meter, calendar: Calendar, events: [PricedEvent]) -> List<Basis>
    fails Refusal {
  claim succeeds == schedule.in_order(events) succeeds
  claim if succeeds {
    are_bases_for(result, meter, calendar, events, baseline.uncapped)
  }

  statement.find_bases(meter, calendar, events, baseline.uncapped)
}
