// Settles a season against uncapped baselines, for programs that pay on that figure.
//
// This has to stay a module of its own, which no other imports. A ban on `baseline.uncapped` stops
// any program that loads a use of it, whether or not that's called.

pub module

must be proved
must not panic
must terminate

import ./baseline { Calendar, Meter }
import ./season { PricedEvent, Refusal, Statement }
import ./src/statement

// Does the same as `season.settle`, with the whole morning adjustment. The statement is marked as
// uncapped even if the cap would have made no difference.
pub restricted fn settle(meter: Meter, calendar: Calendar, events: [PricedEvent]) -> Statement
    fails Refusal uses baseline.uncapped {
  weakens "The morning adjustment has no cap, so a customer can raise their payment without limit by using more that morning."

  statement.settle(meter, calendar, events, :uncapped, baseline.uncapped)
}
