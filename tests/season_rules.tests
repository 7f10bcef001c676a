// Settles a generated season twice, with its readings changed in between, and compares the two
// statements.
import baseline { Cap, Meter, QuarterReading, Reading }
import random
import ./random_season { Case, is_during, random_case, settle, settle_on }

// Splits an hour's use unevenly. Two readings that are alike are split alike.
fn in_quarters(reading: Reading) -> List<QuarterReading> {
  Reading { date, hour, watt_hours: total } = reading
  var rng = random.new(u32(total)), left = Int(total), quarters = List<QuarterReading>()
  for minute in 0..60 by 15 {
    watt_hours = if minute == 45 { left } else { rng.below(left + 1) }
    quarters.push(QuarterReading { date, hour, minute, watt_hours })
    left -= watt_hours
  }

  quarters
}

test "a quarter-hour meter gives the same statement as an hourly one, problems and all" (
  seed: u32,
  cap: Cap,
) {
  case = random_case(seed)
  var rng = random.new(~seed), quarters = case.readings.flat_map(reading => in_quarters(reading))
  rng.shuffle(edit quarters)

  meter = Meter.of_quarter_hours(quarters)
  if settle(case, cap) fails refusal {
    expect settle_on(meter, case, cap) fails refusal
  } else {
    expect settle_on(meter, case, cap) == settle(case, cap)
  }
}

test "the order of hourly readings doesn't change a statement, or the problems that it names" (
  seed: u32,
  cap: Cap,
) {
  case = random_case(seed)
  usual = settle(case, cap) catch :events_overlap(_, _) { return }

  var rng = random.new(~seed), readings = copy case.readings
  rng.shuffle(edit readings)
  expect settle(Case { ..case, readings }, cap) == usual
}

test "using less during the season's events lowers no payment, and holds no more lines" (
  seed: u32,
  cap: Cap,
) {
  case = random_case(seed)
  usual = settle(case, cap) catch :events_overlap(_, _) { return }

  // Two readings of an hour are cut alike, so that they agree if they did before.
  var rng = random.new(~seed)
  cuts = List.filled_by(24, _ => rng.below(3) * rng.below(100))
  readings = case.readings.map(r => {
    is_cut = case.events.any(priced => is_during(priced.event, r.date.day, r.hour))
    if is_cut {
      Reading { ..r, watt_hours: max(0, r.watt_hours - cuts[r.hour]) }
    } else {
      r
    }
  })

  cut = settle(Case { ..case, readings }, cap)
  expect cut.lines.size == usual.lines.size
  for i, entry in usual.lines {
    :paid(before) = entry.outcome else continue
    expect cut.lines[i].outcome is :paid(after) and after.payment >= before.payment
  }
}
