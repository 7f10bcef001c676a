// The hours of a day, one at a time or in a run.

// An hour of the customer's local day, named by when it starts. So 14 runs from 14:00 to 15:00.
pub type Hour = Int where 0 <= it <= 23

// The hours of a day from `start` up to `end`, which isn't included.
pub data Hours { start: Hour, end: Int } where start < end <= 24

// An hour's start, or the end of the day.
type Boundary = Int where 0 <= it <= 24

// These are made at build time, so that printing a line doesn't allocate a Text for each.
const clock_times: [Text; 25] = format_clock_times()

fn format_clock_times() -> [Text; 25] {
  var times: [Text; 25] = [""; 25]
  for hour in 0..=24 { times[hour] = "{hour.zero_pad(2)}:00" }
  times
}

// Returns a time such as "09:00". The end of the day is "24:00".
pub fn clock_time(hour: Boundary) -> Str { clock_times[hour] }
