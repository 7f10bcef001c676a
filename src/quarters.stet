// Adds quarter-hour readings up into a meter's hours. This is a part of meter.stet, so that a
// meter's entries stay private to the code that makes one.
part of meter

// Four of these add up to no more than an hourly reading can be.
pub type QuarterWattHours = Int where 0 <= it <= max_watt_hours / 4

// The minute at which a quarter of an hour starts.
pub type Minute = Int where it is 0 | 15 | 30 | 45

pub data QuarterReading { date: Date, hour: Hour, minute: Minute, watt_hours: QuarterWattHours }

// What's been given for one hour, with a place for each of its quarters.
type Quarters { amounts: [QuarterWattHours?; 4] = [none; 4], has_conflict: Bool = false }

// Adds the readings up into hours. As with `Meter.of`, they may be in any order, and may have gaps
// and repeats. An hour is missing unless all four of its quarters are given, and is in conflict if
// two readings for one of them disagree.
pub fn Meter.of_quarter_hours(readings: [QuarterReading]) -> Meter uses nothing {
  claim result.holds_quarters(readings)

  var hours = Map<(Date, Hour), Quarters>()
  for at, reading in readings {
    // Each hour has just what the readings so far gave for it.
    invariant every date: Date {
      every hour: Hour {
        (hours.get((date, hour)) else Quarters {}).holds(readings[..at], date, hour)
      }
    }

    hours.get_or_insert((reading.date, reading.hour), Quarters {}).add(reading)
  }

  var meter = Meter { entries: Map() }
  for key, quarters in hours {
    // `_rest` has the hours that the loop hasn't reached, and the meter has none of those yet. For
    // every other hour it has what the quarters come to, which is nothing if one is missing.
    invariant every date: Date {
      every hour: Hour {
        meter.entries.get((date, hour))
          == if _rest.has((date, hour)) {
            none
          } else {
            (hours.get((date, hour)) else Quarters {}).entry()
          }
      }
    }

    if quarters.entry() is some(entry) { meter.entries[key] = entry }
  }

  meter
}

fn Quarters.add(edit self, reading: QuarterReading) {
  quarter = reading.minute / 15
  if @amounts[quarter] is some(earlier) and earlier != reading.watt_hours { @has_conflict = true }
  @amounts[quarter] = reading.watt_hours
}

fn Quarters.entry(self) -> Entry? {
  if @has_conflict { return :conflicting }

  // The sum of fewer than four would count a lost reading as no use, and pay for it as a saving.
  [some(first), some(second), some(third), some(fourth)] = @amounts else return none
  :known(first + second + third + fourth)
}

// The claims are written in terms of these definitions, which are never compiled.

// An hour is in conflict exactly when two readings for one of its quarters disagree. Otherwise the
// meter knows it exactly when all four quarters were given, and then its figure is their sum.
pub spec fn Meter.holds_quarters(self, readings: [QuarterReading]) -> Bool {
  every date: Date {
    every hour: Hour {
      if have_conflict(readings, date, hour) {
        @entries.has((date, hour)) and not @knows(date, hour)
      } else if quarter_sum(readings, date, hour) is some(total) {
        @knows(date, hour) and @use_at(date, hour) == total
      } else {
        not @entries.has((date, hour))
      }
    }
  }
}

pub spec fn have_conflict(readings: [QuarterReading], date: Date, hour: Int) -> Bool {
  any a in readings {
    any b in readings {
      a.starts_at(date, hour, b.minute)
        and b.starts_at(date, hour, a.minute)
        and a.watt_hours != b.watt_hours
    }
  }
}

// This is none if any of the hour's quarters wasn't given.
pub spec fn quarter_sum(readings: [QuarterReading], date: Date, hour: Int) -> Int? {
  (try amount_at(readings, date, hour, 0))
    + (try amount_at(readings, date, hour, 15))
    + (try amount_at(readings, date, hour, 30))
    + (try amount_at(readings, date, hour, 45))
}

// Returns the last amount that was given for the quarter.
spec fn amount_at(readings: [QuarterReading], date: Date, hour: Int, minute: Int) -> Int? {
  claim if result is some(amount) {
    any reading in readings {
      reading.starts_at(date, hour, minute) and reading.watt_hours == amount
    }
  } else {
    every reading in readings { not reading.starts_at(date, hour, minute) }
  }

  last = try readings.last()
  if last.starts_at(date, hour, minute) { return Int(last.watt_hours) }
  amount_at(readings[..readings.size - 1], date, hour, minute)
}

spec fn QuarterReading.starts_at(self, date: Date, hour: Int, minute: Int) -> Bool {
  @date == date and @hour == hour and @minute == minute
}

spec fn Quarters.holds(self, readings: [QuarterReading], date: Date, hour: Int) -> Bool {
  @has_conflict == have_conflict(readings, date, hour) and every quarter in 0..4 {
    @amounts[quarter] == amount_at(readings, date, hour, 15 * quarter)
  }
}
