// Averages the five chosen days into the unadjusted baseline.
import time { Date }
import ./hours { Hour }
import ./meter { Meter, WattHours }
import ./rounding { divide_half_up, rounds_half_up }

pub fn average_at(meter: Meter, days: [Date], hour: Hour) -> WattHours {
  proved require days.size == 5

  claim succeeds == every day in days { meter.knows(day, hour) }
  claim if succeeds { is_average(result, meter, days, hour) }
  claim if succeeds { is_among_readings(result, meter, days, hour) }

  var total = 0
  for day in days { total += meter.reading(day, hour) }

  WattHours(divide_half_up(total, days.size))
}

// The claims are written in terms of these definitions, which are never compiled.

pub spec fn is_average(amount: Int, meter: Meter, days: [Date], hour: Int) -> Bool {
  rounds_half_up(amount, days.sum(day => meter.use_at(day, hour)), 5)
}

// The amount lies between the smallest and the largest of the days' readings for the hour.
pub spec fn is_among_readings(amount: Int, meter: Meter, days: [Date], hour: Int) -> Bool {
  (any day in days { meter.use_at(day, hour) <= amount })
    and any day in days { amount <= meter.use_at(day, hour) }
}
