// The hours of a day, one at a time or in a run.

// An hour of the customer's local day, named by when it starts. So 14 runs from 14:00 to 15:00.
pub type Hour = Int where 0 <= it <= 23

// The hours of a day from `start` up to `end`, which isn't included.
pub data Hours { start: Hour, end: Int } where start < end <= 24

// These are made at build time, so that printing a line doesn't allocate a Text for each.
const clock_times: List<Text> = List.filled_by(25, hour => "{hour.zero_pad(2)}:00")

// Returns the time at which an hour starts, such as "09:00". A day's end is "24:00".
pub fn clock_time(hour: Int) -> Str {
  proved require 0 <= hour <= 24

  clock_times[hour]
}
