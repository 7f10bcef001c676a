// Compares a statement with a slow, plain model of README.md's rules for settling a season. It goes
// through the season an hour at a time, with no sorting or division. It takes its baselines from
// the package, since model.tests checks those.
import baseline { Cap, Event, Meter, PastEvent }
import season { PricedEvent }
import ../src/helpers { july }
import ./random_season { Case, first_day, is_during, last_day, random_case, settle }

fn clock(hour: Int) -> Text {
  if hour < 10 { "0{hour}:00" } else { "{hour}:00" }
}

data Held { why: Text }

fn model_saving(case: Case, event: Event, cap: Cap) -> Int fails Held {
  var calendar = copy case.calendar
  for priced in case.events {
    calendar.past_events.push(PastEvent { date: priced.event.date, window: priced.event.window })
  }

  meter = Meter.of(case.readings)
  figures = match cap {
    :capped => baseline.capped(meter, calendar, event)
    :uncapped => baseline.uncapped(meter, calendar, event)
  } catch problem {
    fail Held { why: "{problem}" }
  }

  var saving = 0
  for row in figures.hours {
    when = "{event.date} at {clock(row.hour)}"
    given = case.readings.filter(r => r.date == event.date and r.hour == row.hour)
    first = given.first() else fail Held { why: "there's no reading for {when}" }
    if given.any(r => r != first) { fail Held { why: "the readings for {when} disagree" } }
    saving += row.adjusted - first.watt_hours
  }

  if saving < 0 { 0 } else { saving }
}

// Returns the statement as it should print, or its refusal.
fn model(case: Case, cap: Cap) -> Text {
  var text = "", total_saving = 0, total_payment = 0, held = 0
  for day in first_day..=last_day {
    for hour in 0..24 {
      running = case.events.filter(priced => is_during(priced.event, day, hour))
      PricedEvent { event, price } = running.first() else continue
      if running.any(other => other != running[0]) {
        return "two events overlap on {july(day)} at {clock(hour)}"
      }

      if event.window.start != hour { continue }
      text.add("{july(day)} {clock(hour)}-{clock(event.window.end)} {cap}: ")
      saving = model_saving(case, event, cap) catch reason {
        text.add("held, {reason.why}\n")
        held += 1
        continue
      }

      var payment = 0
      while saving * price - 1000 * payment >= 500 { payment += 1 }
      text.add("{saving} Wh at {price} c/kWh, {payment} c\n")
      total_saving += saving
      total_payment += payment
    }
  }

  "{text}Total {cap}: {total_saving} Wh, {total_payment} c, {held} held"
}

test "a statement agrees with the model" (seed: u32, cap: Cap) {
  case = random_case(seed)
  expect ("{settle(case, cap)}" catch refusal { "{refusal}" }) == model(case, cap)
}
