// Computes what a customer would have used during a peak event, from the highest five of the ten
// most recent eligible weekdays.

pub module

must be proved
must not panic
must terminate

import ./src/calendar as calendars
import ./src/meter as meters
import ./src/problem

pub type Calendar = calendars.Calendar
pub type Hour = meters.Hour
pub type Hours = meters.Hours
pub type Meter = meters.Meter
pub type Reading = meters.Reading
pub type WattHours = meters.WattHours
pub type Problem = problem.Problem
