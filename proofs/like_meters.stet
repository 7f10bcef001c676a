// The rules that say when two meters are alike, and that they then give the same answers. Their
// numbers are those of NOTES.md, and their lemmas are in like_meters_lemmas.stet.
part of proved

// Rule 14. Readings that record the same use make meters that are alike, whether by the hour or the
// quarter.
pub proof fn same_use_makes_like_meters(hourly: [Reading], quarters: [QuarterReading]) {
  require record_same_use(hourly, quarters)
  claim Meter.of(hourly).is_like(Meter.of_quarter_hours(quarters))
}

// Rule 15. Neither the order of the readings nor how often each is given makes any difference to a
// meter.
pub proof fn order_of_hours_is_ignored(a: [Reading], b: [Reading]) {
  require every reading in a { b.has(reading) }, every reading in b { a.has(reading) }
  claim Meter.of(a).is_like(Meter.of(b))
}

pub proof fn order_of_quarters_is_ignored(a: [QuarterReading], b: [QuarterReading]) {
  require every reading in a { b.has(reading) }, every reading in b { a.has(reading) }
  claim Meter.of_quarter_hours(a).is_like(Meter.of_quarter_hours(b))
}

// Rules 14 and 15. Meters that are alike give the same baselines. If one is refused, so is the
// other.
pub proof fn like_meters_give_same_baselines(a: Meter, b: Meter, calendar: Calendar, event: Event) {
  require a.is_like(b)

  claim baseline.capped(a, calendar, event) succeeds == baseline.capped(b, calendar, event) succeeds
  claim if baseline.capped(a, calendar, event) returns first
      and baseline.capped(b, calendar, event) returns second {
    first == second
  }

  claim baseline.uncapped(a, calendar, event) succeeds
    == baseline.uncapped(b, calendar, event) succeeds
  claim if baseline.uncapped(a, calendar, event) returns first
      and baseline.uncapped(b, calendar, event) returns second {
    first == second
  }

  only_ordinary_use_counts(a, b, calendar, event)
  baseline_is_kept(a, b, calendar, event)
  baseline_is_kept(b, a, calendar, event)
}

// They give the same payments too, and if one's statement is refused, so is the other's.
pub proof fn like_meters_pay_the_same(
  a: Meter,
  b: Meter,
  calendar: Calendar,
  events: [PricedEvent],
) {
  require a.is_like(b)

  claim season.settle(a, calendar, events) succeeds == season.settle(b, calendar, events) succeeds
  claim if season.settle(a, calendar, events) returns first
      and season.settle(b, calendar, events) returns second {
    pay_the_same(first, second)
  }

  claim uncapped_season.settle(a, calendar, events) succeeds
    == uncapped_season.settle(b, calendar, events) succeeds
  claim if uncapped_season.settle(a, calendar, events) returns first
      and uncapped_season.settle(b, calendar, events) returns second {
    pay_the_same(first, second)
  }

  season_pays_the_same(:capped, a, b, calendar, events)
  season_pays_the_same(:uncapped, a, b, calendar, events)
}

// Rule 7. Losing readings can't make it seem that less was used, which would be paid for as a
// saving.
pub proof fn lost_quarters_save_nothing(
  all: [QuarterReading],
  fewer: [QuarterReading],
  date: Date,
  hour: Hour,
) {
  require every reading in fewer { all.has(reading) }

  claim if Meter.of_quarter_hours(all).reading(date, hour) returns used
      and Meter.of_quarter_hours(fewer).reading(date, hour) returns seen {
    seen == used
  }
}

// The rules are written in terms of these definitions.

// An hourly reading is the sum of its four quarters. The lists may have gaps and conflicts, so long
// as those are in the same hours.
spec fn record_same_use(hourly: [Reading], quarters: [QuarterReading]) -> Bool {
  every date: Date {
    every hour: Hour {
      if have_conflict(quarters, date, hour) {
        any a in hourly {
          any b in hourly { is_for(a, date, hour) and is_for(b, date, hour) and a != b }
        }
      } else if quarter_sum(quarters, date, hour) is some(total) {
        (any reading in hourly { is_for(reading, date, hour) }) and every reading in hourly {
          if is_for(reading, date, hour) { reading.watt_hours == total }
        }
      } else {
        every reading in hourly { not is_for(reading, date, hour) }
      }
    }
  }
}

spec fn is_for(reading: Reading, date: Date, hour: Int) -> Bool {
  reading.date == date and reading.hour == hour
}

// The same lines are paid, for the same savings and the same amounts.
spec fn pay_the_same(first: Statement, second: Statement) -> Bool {
  first.total_saving == second.total_saving
    and first.total_payment == second.total_payment
    and first.lines.size == second.lines.size
    and every i, one in first.lines {
      other = second.lines[i]
      one.event == other.event
        and (one.outcome is :paid(_)) == (other.outcome is :paid(_))
        and one.paid_saving() == other.paid_saving()
        and one.paid_cents() == other.paid_cents()
    }
}
