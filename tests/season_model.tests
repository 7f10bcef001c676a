// Compares a statement with a slow, plain model that's written from the ticket. It goes through the
// season an hour at a time, with no sorting or division. It takes its baselines from the package,
// since model.tests checks those.
import baseline { Calendar, Cap, Event, Hours, Meter, PastEvent, QuarterReading, Reading }
import random
import season { PricedEvent }
import uncapped_season
import ../src/helpers { july }

// The events keep to a few days, so that they often share one, and to short hours, so that they
// often don't overlap.
const first_day = 21
const last_day = 24

data Case { events: List<PricedEvent>, calendar: Calendar, readings: List<Reading> }

fn random_event(edit rng: random.Rng) -> Event {
  morning_start = rng.below(12)
  morning = Hours { start: morning_start, end: morning_start + 1 + rng.below(3) }
  start = morning.end + rng.below(8)
  window = Hours { start, end: start + 1 + rng.below(3) }
  Event { date: july(first_day + rng.below(last_day - first_day + 1)), morning, window }
}

// A few of the readings are missing, and a few are given twice.
fn random_case(seed: u32) -> Case {
  var rng = random.new(seed), events = List<PricedEvent>(), readings = List<Reading>()
  for _ in 0..rng.below(7) {
    priced = PricedEvent { event: random_event(edit rng), price: rng.below(300) }
    events.push(priced)
    if rng.below(5) == 0 { events.push(priced) }
    if rng.below(40) == 0 {
      events.push(PricedEvent { ..priced, price: priced.price + 1 })
    }
  }

  rng.shuffle(edit events)

  for day in 1..=last_day {
    for hour in 0..24 {
      odds = if day < first_day { 300 } else { 30 }
      copies = match rng.below(odds) {
        0 => 0
        1 => 2
        else => 1
      }

      for _ in 0..copies {
        readings.push(Reading { date: july(day), hour, watt_hours: rng.below(200) })
      }
    }
  }

  other = random_event(edit rng)
  calendar = Calendar {
    holidays: Set.of([july(15 + rng.below(10))]),
    past_events: [PastEvent { date: other.date, window: other.window }],
  }

  Case { events, calendar, readings }
}

fn is_during(event: Event, day: Int, hour: Int) -> Bool {
  event.date == july(day) and event.window.start <= hour < event.window.end
}

fn clock(hour: Int) -> Text {
  if hour < 10 { "0{hour}:00" } else { "{hour}:00" }
}

data Held { why: Text }

fn model_saving(case: Case, event: Event, cap: Cap) -> Int fails Held {
  var calendar = copy case.calendar
  for priced in case.events {
    calendar.past_events.push(PastEvent { date: priced.event.date, window: priced.event.window })
  }

  meter = Meter.of(case.readings)
  figures = match cap {
    :capped => baseline.capped(meter, calendar, event)
    :uncapped => baseline.uncapped(meter, calendar, event)
  } catch problem {
    fail Held { why: "{problem}" }
  }

  var saving = 0
  for row in figures.hours {
    when = "{event.date} at {clock(row.hour)}"
    given = case.readings.filter(r => r.date == event.date and r.hour == row.hour)
    first = given.first() else fail Held { why: "there's no reading for {when}" }
    if given.any(r => r != first) { fail Held { why: "the readings for {when} disagree" } }
    saving += row.adjusted - first.watt_hours
  }

  if saving < 0 { 0 } else { saving }
}

// Returns the statement as it should print, or its refusal.
fn model(case: Case, cap: Cap) -> Text {
  var text = "", total_saving = 0, total_payment = 0, held = 0
  for day in first_day..=last_day {
    for hour in 0..24 {
      running = case.events.filter(priced => is_during(priced.event, day, hour))
      PricedEvent { event, price } = running.first() else continue
      if running.any(other => other != running[0]) {
        return "two events overlap on {july(day)} at {clock(hour)}"
      }

      if event.window.start != hour { continue }
      text.add("{july(day)} {clock(hour)}-{clock(event.window.end)} {cap}: ")
      saving = model_saving(case, event, cap) catch reason {
        text.add("held, {reason.why}\n")
        held += 1
        continue
      }

      var payment = 0
      while saving * price - 1000 * payment >= 500 { payment += 1 }
      text.add("{saving} Wh at {price} c/kWh, {payment} c\n")
      total_saving += saving
      total_payment += payment
    }
  }

  "{text}Total {cap}: {total_saving} Wh, {total_payment} c, {held} held"
}

fn settle(case: Case, cap: Cap) -> season.Statement fails season.Refusal {
  settle_on(Meter.of(case.readings), case, cap)
}

fn settle_on(meter: Meter, case: Case, cap: Cap) -> season.Statement fails season.Refusal {
  match cap {
    :capped => season.settle(meter, case.calendar, case.events)
    :uncapped => uncapped_season.settle(meter, case.calendar, case.events)
  }
}

test "a statement agrees with the model" (seed: u32, cap: Cap) {
  case = random_case(seed)
  expect ("{settle(case, cap)}" catch refusal { "{refusal}" }) == model(case, cap)
}

// Splits an hour's use unevenly. Two readings that are alike are split alike.
fn in_quarters(reading: Reading) -> List<QuarterReading> {
  Reading { date, hour, watt_hours: total } = reading
  var rng = random.new(u32(total)), left = Int(total), quarters = List<QuarterReading>()
  for minute in 0..60 by 15 {
    watt_hours = if minute == 45 { left } else { rng.below(left + 1) }
    quarters.push(QuarterReading { date, hour, minute, watt_hours })
    left -= watt_hours
  }

  quarters
}

test "a quarter-hour meter gives the same statement as an hourly one, problems and all" (
  seed: u32,
  cap: Cap,
) {
  case = random_case(seed)
  var rng = random.new(~seed), quarters = case.readings.flat_map(reading => in_quarters(reading))
  rng.shuffle(edit quarters)

  meter = Meter.of_quarter_hours(quarters)
  if settle(case, cap) fails refusal {
    expect settle_on(meter, case, cap) fails refusal
  } else {
    expect settle_on(meter, case, cap) == settle(case, cap)
  }
}

test "the order of hourly readings doesn't change a statement, or the problems that it names" (
  seed: u32,
  cap: Cap,
) {
  case = random_case(seed)
  usual = settle(case, cap) catch :events_overlap(_, _) { return }

  var rng = random.new(~seed), readings = copy case.readings
  rng.shuffle(edit readings)
  expect settle(Case { ..case, readings }, cap) == usual
}

test "using less during the season's events lowers no payment, and holds no more lines" (
  seed: u32,
  cap: Cap,
) {
  case = random_case(seed)
  usual = settle(case, cap) catch :events_overlap(_, _) { return }

  // Two readings of an hour are cut alike, so that they agree if they did before.
  var rng = random.new(~seed)
  cuts = List.filled_by(24, _ => rng.below(3) * rng.below(100))
  readings = case.readings.map(r => {
    is_cut = case.events.any(priced => is_during(priced.event, r.date.day, r.hour))
    if is_cut {
      Reading { ..r, watt_hours: max(0, r.watt_hours - cuts[r.hour]) }
    } else {
      r
    }
  })

  cut = settle(Case { ..case, readings }, cap)
  expect cut.lines.size == usual.lines.size
  for i, entry in usual.lines {
    :paid(before) = entry.outcome else continue
    expect cut.lines[i].outcome is :paid(after) and after.payment >= before.payment
  }
}
