// Computes what a customer would have used during a peak event, from the highest five of the ten
// most recent eligible weekdays.

pub module

must be proved
must not panic
must terminate

import ./src/calendar as calendars
import ./src/problem

pub type Calendar = calendars.Calendar
pub type Problem = problem.Problem
