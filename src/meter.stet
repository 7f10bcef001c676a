// Holds one customer's use by the hour, and refuses to guess at an hour that's missing or in doubt.
import time { Date }
import ./day_counts { chosen_day_count }
import ./hours { Hour, Hours }
import ./problem { Problem }

part quarters

// This is the most for which all the readings of the chosen days still add up within an Int.
pub const max_watt_hours = Int.max_value() / (chosen_day_count * 24)

pub type WattHours = Int where 0 <= it <= max_watt_hours

pub data Reading { date: Date, hour: Hour, watt_hours: WattHours }

type Entry = known(WattHours) | conflicting

pub type Meter { entries: Map<(Date, Hour), Entry> }

// The readings may be in any order, and may have gaps and repeats. Two that disagree are refused
// only when a baseline needs their hour, since the clocks going back repeat an hour every year.
pub fn Meter.of(readings: [Reading]) -> Meter uses nothing {
  claim result.holds(readings)

  var meter = Meter { entries: Map() }
  for at, reading in readings {
    invariant meter.holds(readings[..at])

    key = (reading.date, reading.hour)
    entry = Entry.known(reading.watt_hours)
    conflicts = meter.entries.get(key) is some(earlier) and earlier != entry
    meter.entries[key] = if conflicts { :conflicting } else { entry }
  }

  meter
}

pub fn Meter.reading(self, date: Date, hour: Hour) -> WattHours fails Problem uses nothing {
  claim succeeds == @knows(date, hour)
  claim if succeeds { result == @use_at(date, hour) }
  claim if fails problem { @has_problem(problem, [date], hour, hour + 1) }

  match @entries.get((date, hour)) {
    some(:known(watt_hours)) => watt_hours
    some(:conflicting) => fail :conflicting_readings(date, hour)
    none => fail :missing_reading(date, hour)
  }
}

// Returns the day's total use over those hours.
pub fn Meter.total(self, date: Date, hours: Hours) -> Int fails Problem uses nothing {
  claim succeeds == @covers(date, hours)
  claim if succeeds {
    result == @use_over(date, hours) and 0 <= result <= 24 * max_watt_hours
  }

  claim if fails problem { @has_problem(problem, [date], hours.start, hours.end) }

  var total = 0
  for hour in hours.start..hours.end {
    invariant 0 <= total <= (hour - hours.start) * max_watt_hours

    total += @reading(date, hour)
  }

  total
}

// The claims are written in terms of these definitions, which are never compiled.

// The meter knows an hour exactly when it was given readings for it that all agree, and then its
// figure is theirs.
pub spec fn Meter.holds(self, readings: [Reading]) -> Bool {
  (every reading in readings {
    @entries.has((reading.date, reading.hour))
      and if @knows(reading.date, reading.hour) {
        @use_at(reading.date, reading.hour) == reading.watt_hours
      } else {
        any other in readings {
          other.date == reading.date
            and other.hour == reading.hour
            and other.watt_hours != reading.watt_hours
        }
      }
  })
    and every date: Date {
      every hour: Hour {
        if @entries.has((date, hour)) {
          any reading in readings { reading.date == date and reading.hour == hour }
        }
      }
    }
}

// The meters have the same figure, gap or conflict for every hour.
pub spec fn Meter.is_like(self, other: Meter) -> Bool {
  every date: Date {
    every hour: Hour {
      @entries.get((date, hour)) == other.entries.get((date, hour))
    }
  }
}

pub spec fn Meter.knows(self, date: Date, hour: Int) -> Bool {
  0 <= hour <= 23 and @entries.get((date, hour)) is some(:known(_))
}

pub spec fn Meter.covers(self, date: Date, hours: Hours) -> Bool {
  every hour in hours.start..hours.end { @knows(date, hour) }
}

// The problem names one of those days and an hour in `start..end`, and is true of that hour.
pub spec fn Meter.has_problem(self, problem: Problem, days: [Date], start: Int, end: Int) -> Bool {
  match problem {
    :missing_reading(date, hour) =>
      days.has(date) and start <= hour < end and not @entries.has((date, hour))
    :conflicting_readings(date, hour) => days.has(date)
      and start <= hour < end
      and @entries.has((date, hour))
      and not @knows(date, hour)
    else => false
  }
}

// This only means something for an hour that the meter knows.
pub spec fn Meter.use_at(self, date: Date, hour: Int) -> Int {
  if 0 <= hour <= 23 and @entries.get((date, hour)) is some(:known(watt_hours)) {
    watt_hours
  } else {
    0
  }
}

pub spec fn Meter.use_over(self, date: Date, hours: Hours) -> Int {
  range_list(hours.start, hours.end).sum(hour => @use_at(date, hour))
}
