// Holds one customer's use by the hour, and refuses to guess at an hour that's missing or in doubt.
import time { Date }
import ./problem { Problem }

// This is the most for which five whole days of readings still add up within an Int.
pub const max_watt_hours = Int.max_value() / (5 * 24)

pub type WattHours = Int where 0 <= it <= max_watt_hours

// An hour of the customer's local day, named by when it starts. So 14 runs from 14:00 to 15:00.
pub type Hour = Int where 0 <= it <= 23

// The hours of a day from `start` up to `end`, which isn't included.
pub data Hours { start: Hour, end: Int } where start < end <= 24

pub data Reading { date: Date, hour: Hour, watt_hours: WattHours }

// Four of these add up to no more than an hourly reading can be.
pub type QuarterWattHours = Int where 0 <= it <= max_watt_hours / 4

// The minute at which a quarter of an hour starts.
pub type Minute = Int where it is 0 | 15 | 30 | 45

pub data QuarterReading { date: Date, hour: Hour, minute: Minute, watt_hours: QuarterWattHours }

type Entry = known(WattHours) | conflicting

pub type Meter { entries: Map<(Date, Hour), Entry> }

// The readings may be in any order, and may have gaps and repeats. Two that disagree are refused
// only when a baseline needs their hour, since the clocks going back repeat an hour every year.
pub fn Meter.of(readings: [Reading]) -> Meter uses nothing {
  claim result.holds(readings)

  var meter = Meter { entries: Map() }
  for at, reading in readings {
    invariant meter.holds(readings[..at])

    key = (reading.date, reading.hour)
    entry = Entry.known(reading.watt_hours)
    conflicts = meter.entries.get(key) is some(earlier) and earlier != entry
    meter.entries[key] = if conflicts { :conflicting } else { entry }
  }

  meter
}

// What's been given for one hour, with a place for each of its quarters.
type Quarters { amounts: [QuarterWattHours?; 4] = [none; 4], has_conflict: Bool = false }

// Adds the readings up into hours. As with `Meter.of`, they may be in any order, and may have gaps
// and repeats. An hour is missing unless all four of its quarters are given, and is in conflict if
// two readings for one of them disagree.
pub fn Meter.of_quarter_hours(readings: [QuarterReading]) -> Meter uses nothing {
  claim result.holds_quarters(readings)

  var hours = Map<(Date, Hour), Quarters>()
  for at, reading in readings {
    invariant every date: Date {
      every hour: Hour {
        (hours.get((date, hour)) else Quarters {}).holds(readings[..at], date, hour)
      }
    }

    hours.get_or_insert((reading.date, reading.hour), Quarters {}).add(reading)
  }

  var meter = Meter { entries: Map() }
  for key, quarters in hours {
    invariant every date: Date {
      every hour: Hour {
        meter.entries.get((date, hour))
          == if _rest.has((date, hour)) {
            none
          } else {
            (hours.get((date, hour)) else Quarters {}).entry()
          }
      }
    }

    if quarters.entry() is some(entry) { meter.entries[key] = entry }
  }

  meter
}

fn Quarters.add(edit self, reading: QuarterReading) {
  quarter = reading.minute / 15
  if @amounts[quarter] is some(earlier) and earlier != reading.watt_hours { @has_conflict = true }
  @amounts[quarter] = reading.watt_hours
}

fn Quarters.entry(self) -> Entry? {
  if @has_conflict { return :conflicting }

  // The sum of fewer than four would count a lost reading as no use, and pay for it as a saving.
  [some(first), some(second), some(third), some(fourth)] = @amounts else return none
  :known(first + second + third + fourth)
}

pub fn Meter.reading(self, date: Date, hour: Hour) -> WattHours fails Problem uses nothing {
  claim succeeds == @knows(date, hour)
  claim if succeeds { result == @use_at(date, hour) }
  claim if fails problem { @has_problem(problem, [date], hour, hour + 1) }

  match @entries.get((date, hour)) {
    some(:known(watt_hours)) => watt_hours
    some(:conflicting) => fail :conflicting_readings(date, hour)
    none => fail :missing_reading(date, hour)
  }
}

// Returns the day's total use over those hours.
pub fn Meter.total(self, date: Date, hours: Hours) -> Int fails Problem uses nothing {
  claim succeeds == @covers(date, hours)
  claim if succeeds {
    result == @use_over(date, hours) and 0 <= result <= 24 * max_watt_hours
  }

  claim if fails problem { @has_problem(problem, [date], hours.start, hours.end) }

  var total = 0
  for hour in hours.start..hours.end {
    invariant 0 <= total <= (hour - hours.start) * max_watt_hours

    total += @reading(date, hour)
  }

  total
}

// The claims are written in terms of these definitions, which are never compiled.

// The meter knows an hour exactly when it was given readings for it that all agree, and then its
// figure is theirs.
pub spec fn Meter.holds(self, readings: [Reading]) -> Bool {
  (every reading in readings {
    @entries.has((reading.date, reading.hour))
      and if @knows(reading.date, reading.hour) {
        @use_at(reading.date, reading.hour) == reading.watt_hours
      } else {
        any other in readings {
          other.date == reading.date
            and other.hour == reading.hour
            and other.watt_hours != reading.watt_hours
        }
      }
  })
    and every date: Date {
      every hour: Hour {
        if @entries.has((date, hour)) {
          any reading in readings { reading.date == date and reading.hour == hour }
        }
      }
    }
}

// An hour is in conflict exactly when two readings for one of its quarters disagree. Otherwise the
// meter knows it exactly when all four quarters were given, and then its figure is their sum.
pub spec fn Meter.holds_quarters(self, readings: [QuarterReading]) -> Bool {
  every date: Date {
    every hour: Hour {
      if have_conflict(readings, date, hour) {
        @entries.has((date, hour)) and not @knows(date, hour)
      } else if quarter_sum(readings, date, hour) is some(total) {
        @knows(date, hour) and @use_at(date, hour) == total
      } else {
        not @entries.has((date, hour))
      }
    }
  }
}

pub spec fn have_conflict(readings: [QuarterReading], date: Date, hour: Int) -> Bool {
  any a in readings {
    any b in readings {
      a.starts_at(date, hour, b.minute)
        and b.starts_at(date, hour, a.minute)
        and a.watt_hours != b.watt_hours
    }
  }
}

// This is none if any of the hour's quarters wasn't given.
pub spec fn quarter_sum(readings: [QuarterReading], date: Date, hour: Int) -> Int? {
  (try amount_at(readings, date, hour, 0))
    + (try amount_at(readings, date, hour, 15))
    + (try amount_at(readings, date, hour, 30))
    + (try amount_at(readings, date, hour, 45))
}

// Returns the last amount that was given for the quarter.
spec fn amount_at(readings: [QuarterReading], date: Date, hour: Int, minute: Int) -> Int? {
  claim if result is some(amount) {
    any reading in readings {
      reading.starts_at(date, hour, minute) and reading.watt_hours == amount
    }
  } else {
    every reading in readings { not reading.starts_at(date, hour, minute) }
  }

  last = try readings.last()
  if last.starts_at(date, hour, minute) { return Int(last.watt_hours) }
  amount_at(readings[..readings.size - 1], date, hour, minute)
}

spec fn QuarterReading.starts_at(self, date: Date, hour: Int, minute: Int) -> Bool {
  @date == date and @hour == hour and @minute == minute
}

spec fn Quarters.holds(self, readings: [QuarterReading], date: Date, hour: Int) -> Bool {
  @has_conflict == have_conflict(readings, date, hour) and every quarter in 0..4 {
    @amounts[quarter] == amount_at(readings, date, hour, 15 * quarter)
  }
}

// The meters have the same figure, gap or conflict for every hour.
pub spec fn Meter.is_like(self, other: Meter) -> Bool {
  every date: Date {
    every hour: Hour {
      @entries.get((date, hour)) == other.entries.get((date, hour))
    }
  }
}

pub spec fn Meter.knows(self, date: Date, hour: Int) -> Bool {
  0 <= hour <= 23 and @entries.get((date, hour)) is some(:known(_))
}

pub spec fn Meter.covers(self, date: Date, hours: Hours) -> Bool {
  every hour in hours.start..hours.end { @knows(date, hour) }
}

// The problem names one of those days and an hour in `start..end`, and is true of that hour.
pub spec fn Meter.has_problem(self, problem: Problem, days: [Date], start: Int, end: Int) -> Bool {
  match problem {
    :missing_reading(date, hour) =>
      days.has(date) and start <= hour < end and not @entries.has((date, hour))
    :conflicting_readings(date, hour) => days.has(date)
      and start <= hour < end
      and @entries.has((date, hour))
      and not @knows(date, hour)
    else => false
  }
}

// This only means something for an hour that the meter knows.
pub spec fn Meter.use_at(self, date: Date, hour: Int) -> Int {
  if 0 <= hour <= 23 and @entries.get((date, hour)) is some(:known(watt_hours)) {
    watt_hours
  } else {
    0
  }
}

pub spec fn Meter.use_over(self, date: Date, hours: Hours) -> Int {
  range_list(hours.start, hours.end).sum(hour => @use_at(date, hour))
}
