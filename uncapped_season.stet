// Settles a season against uncapped baselines, for programs that pay on that figure.
//
// This has to stay a module of its own, which no other imports. A ban on `baseline.uncapped` stops
// any program that loads a use of it, whether or not that's called.

pub module

must be proved
must not panic
must terminate

import ./baseline { Calendar, Meter }
import ./season { PricedEvent, Refusal, Statement }
import ./src/schedule
import ./src/statement { Basis }

// Does the same as `season.settle`, with the whole morning adjustment. The statement is marked as
// uncapped even if the cap would have made no difference.
pub restricted fn settle(meter: Meter, calendar: Calendar, events: [PricedEvent]) -> Statement
    fails Refusal uses baseline.uncapped {
  weakens "The morning adjustment has no cap, so a customer can raise their payment without limit by using more that morning."

  claim if succeeds { result.cap is :uncapped }
  claim if bases_for(meter, calendar, events) returns bases {
    if statement.is_too_large(meter, bases) {
      fails :too_large
    } else {
      succeeds and statement.are_lines_for(result.lines, meter, bases)
    }
  }

  claim if fails :events_overlap(date, hour) { schedule.is_first_shared_hour(events, date, hour) }
  claim if schedule.have_overlap(events) { fails :events_overlap(_, _) }

  statement.settle(meter, :uncapped, bases_for(meter, calendar, events))
}

// Returns each different event in order, with a baseline that allows for the whole season.
// proved.stet names this, to compare the statements for two meters.
internal fn bases_for(meter: Meter, calendar: Calendar, events: [PricedEvent]) -> List<Basis>
    fails Refusal {
  claim succeeds == schedule.in_order(events) succeeds
  claim if succeeds
      and schedule.in_order(events) returns ordered
      and schedule.listed_in(calendar, ordered) returns listed {
    result.size == ordered.size and every i, basis in result {
      basis.priced == ordered[i] and match basis.baseline {
        :found(found) => baseline.uncapped(meter, listed, basis.priced.event) == found
        :refused(problem) => baseline.uncapped(meter, listed, basis.priced.event) fails problem
      }
    }
  }

  ordered = schedule.in_order(events)
  listed = schedule.listed_in(calendar, ordered)
  ordered.map(priced => Basis {
    priced,
    baseline: :found(baseline.uncapped(meter, listed, priced.event)) catch problem {
      :refused(problem)
    },
  })
}
