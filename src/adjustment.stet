// Scales a baseline by how the event morning compared with the five chosen mornings.
import time { Date }
import ./day_counts { chosen_day_count }
import ./hours { Hours }
import ./meter { Meter, WattHours, max_watt_hours }
import ./problem { Problem }
import ./rounding { divide_half_up, rounds_half_up }

const cap_percent = 20

// The watt-hours used in the morning hours, on the event day and on the five chosen days together.
// The adjustment's ratio is exactly 5 * event_day / chosen_days, and is never rounded.
pub data MorningTotals { event_day: Int, chosen_days: Int }
  where 0 <= event_day <= 24 * max_watt_hours and 0 <= chosen_days

pub fn morning_totals(
  meter: Meter,
  event_date: Date,
  days: [Date],
  morning: Hours,
) -> MorningTotals {
  proved require days.size == 5

  claim succeeds
    == (meter.covers(event_date, morning) and every day in days { meter.covers(day, morning) })
  claim if succeeds { result.event_day == meter.use_over(event_date, morning) }
  claim if succeeds {
    result.chosen_days == days.sum(day => meter.use_over(day, morning))
  }

  claim if fails problem {
    meter.has_problem(problem, [event_date] + days, morning.start, morning.end)
  }

  var chosen_days = 0
  for day in days { chosen_days += meter.total(day, morning) }

  MorningTotals { event_day: meter.total(event_date, morning), chosen_days }
}

pub fn adjust_within_cap(unadjusted: WattHours, mornings: MorningTotals) -> Int {
  claim is_within_cap(result, unadjusted)
  claim result == capped_figure(unadjusted, mornings)

  // The allowance is rounded down, since rounding it half up could take a figure past the cap.
  allowance = unadjusted * cap_percent / 100
  lowest = unadjusted - allowance
  highest = unadjusted + allowance

  scaled = scale(unadjusted, mornings) else return highest
  proof compare_with_percent(unadjusted, mornings, 80)
  proof compare_with_percent(unadjusted, mornings, 120)
  Int(scaled.clamp(lowest, highest))
}

pub fn adjust_without_cap(unadjusted: WattHours, mornings: MorningTotals) -> Int fails Problem {
  claim succeeds == has_uncapped_figure(unadjusted, mornings)
  claim if succeeds { result == uncapped_figure(unadjusted, mornings) }
  claim if fails problem { problem == uncapped_problem(mornings) }

  scaled = scale(unadjusted, mornings) else fail :no_morning_ratio
  Int.of(scaled) else fail :too_large
}

// Returns none if there's no finite ratio, because only the event morning used anything.
fn scale(unadjusted: WattHours, mornings: MorningTotals) -> i128? {
  claim (result is none) == (mornings.chosen_days == 0 and mornings.event_day > 0)
  claim if result is some(scaled) { scaled == uncapped_figure(unadjusted, mornings) }

  if mornings.chosen_days == 0 {
    return if mornings.event_day == 0 { i128(unadjusted) } else { none }
  }

  divide_half_up(i128(unadjusted) * (chosen_day_count * mornings.event_day), mornings.chosen_days)
}

// The claims are written in terms of these definitions, which are never compiled.

pub spec fn is_within_cap(adjusted: Int, unadjusted: Int) -> Bool {
  80 * unadjusted <= 100 * adjusted <= 120 * unadjusted
}

// This only means something if the ratio is finite.
pub spec fn uncapped_figure(unadjusted: WattHours, mornings: MorningTotals) -> Int {
  if mornings.chosen_days == 0 { return unadjusted }
  half_up(unadjusted * (5 * mornings.event_day), mornings.chosen_days)
}

pub spec fn has_uncapped_figure(unadjusted: WattHours, mornings: MorningTotals) -> Bool {
  (mornings.chosen_days > 0 or mornings.event_day == 0)
    and uncapped_figure(unadjusted, mornings) <= Int.max_value()
}

// This only means something if there's no uncapped figure.
pub spec fn uncapped_problem(mornings: MorningTotals) -> Problem {
  if mornings.chosen_days == 0 { :no_morning_ratio } else { :too_large }
}

// The ratio is held between 80% and 120%, and the product is rounded half up. If that rounding
// crosses the cap, the figure moves back by one watt-hour.
pub spec fn capped_figure(unadjusted: WattHours, mornings: MorningTotals) -> Int {
  actual = 5 * mornings.event_day
  usual = mornings.chosen_days
  rounded = if actual == usual {
    unadjusted
  } else if 100 * actual >= 120 * usual {
    half_up(120 * unadjusted, 100)
  } else if 100 * actual <= 80 * usual {
    half_up(80 * unadjusted, 100)
  } else {
    uncapped_figure(unadjusted, mornings)
  }

  if 100 * rounded > 120 * unadjusted {
    rounded - 1
  } else if 100 * rounded < 80 * unadjusted {
    rounded + 1
  } else {
    rounded
  }
}

spec fn half_up(numerator: Int, denominator: Int) -> Int {
  require numerator >= 0 and denominator >= 1
  claim rounds_half_up(result, numerator, denominator)

  (2 * numerator + denominator) / (2 * denominator)
}

// Rounding keeps order, so capping the rounded figure comes to the same as capping the ratio.
proof fn compare_with_percent(unadjusted: WattHours, mornings: MorningTotals, percent: Int) {
  spec actual = 5 * mornings.event_day
  spec usual = mornings.chosen_days
  spec figure = uncapped_figure(unadjusted, mornings)

  claim if usual > 0 and 100 * actual >= percent * usual {
    100 * figure + 50 > percent * unadjusted
  }

  claim if usual > 0 and 100 * actual <= percent * usual {
    100 * figure - 50 <= percent * unadjusted
  }
}
