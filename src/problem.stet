import time { Date }
import ./hours { Hour, clock_time }

// Why a baseline couldn't be computed.
pub type Problem =
  | morning_overlaps_event(Date, Hour)  // This is the earliest hour that does.
  | too_few_eligible_days  // They would reach back past the first day that a Date can hold.
  | missing_reading(Date, Hour)
  | conflicting_readings(Date, Hour)
  // Only an uncapped baseline can have these two.
  | no_morning_ratio
  | too_large

Problem is Shown {
  fn text(self) -> Text {
    match self {
      :morning_overlaps_event(date, hour) =>
        "the morning overlaps another event on {date} at {clock_time(hour)}"
      :too_few_eligible_days => "there aren't ten eligible days before the event"
      :missing_reading(date, hour) => "there's no reading for {date} at {clock_time(hour)}"
      :conflicting_readings(date, hour) => "the readings for {date} at {clock_time(hour)} disagree"
      :no_morning_ratio =>
        "the five chosen mornings used nothing, so there's no uncapped adjustment"
      :too_large => "the uncapped baseline is too large for an Int"
    }
  }
}
