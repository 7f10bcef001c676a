import time { Date }
import ./hours { Hour, clock_time }

// Why a whole statement couldn't be made. A `Problem` only holds one of its lines.
pub type Refusal =
  | events_overlap(Date, Hour)  // This is the earliest hour that two of them share.
  | too_large                   // A saving, a payment or a total doesn't fit in an Int.

Refusal is Shown {
  fn text(self) -> Text {
    match self {
      :events_overlap(date, hour) => "two events overlap on {date} at {clock_time(hour)}"
      :too_large => "the statement is too large"
    }
  }
}
