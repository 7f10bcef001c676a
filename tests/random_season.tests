// Makes up the seasons for season_model.tests and season_rules.tests, and settles them.
import baseline { Calendar, Cap, Event, Hours, Meter, PastEvent, Reading }
import random
import season { PricedEvent }
import uncapped_season
import ../src/helpers { july }

// The events keep to a few days, so that they often share one, and to short hours, so that they
// often don't overlap.
pub const first_day = 21
pub const last_day = 24

pub data Case { events: List<PricedEvent>, calendar: Calendar, readings: List<Reading> }

fn random_event(edit rng: random.Rng) -> Event {
  morning_start = rng.below(12)
  morning = Hours { start: morning_start, end: morning_start + 1 + rng.below(3) }
  start = morning.end + rng.below(8)
  window = Hours { start, end: start + 1 + rng.below(3) }
  Event { date: july(first_day + rng.below(last_day - first_day + 1)), morning, window }
}

// A few of the readings are missing, and a few are given twice.
pub fn random_case(seed: u32) -> Case {
  var rng = random.new(seed), events = List<PricedEvent>(), readings = List<Reading>()
  for _ in 0..rng.below(7) {
    priced = PricedEvent { event: random_event(edit rng), price: rng.below(300) }
    events.push(priced)
    if rng.below(5) == 0 { events.push(priced) }
    if rng.below(40) == 0 {
      events.push(PricedEvent { ..priced, price: priced.price + 1 })
    }
  }

  rng.shuffle(edit events)

  for day in 1..=last_day {
    for hour in 0..24 {
      odds = if day < first_day { 300 } else { 30 }
      copies = match rng.below(odds) {
        0 => 0
        1 => 2
        else => 1
      }

      for _ in 0..copies {
        readings.push(Reading { date: july(day), hour, watt_hours: rng.below(200) })
      }
    }
  }

  other = random_event(edit rng)
  calendar = Calendar {
    holidays: Set.of([july(15 + rng.below(10))]),
    past_events: [PastEvent { date: other.date, window: other.window }],
  }

  Case { events, calendar, readings }
}

pub fn is_during(event: Event, day: Int, hour: Int) -> Bool {
  event.date == july(day) and event.window.start <= hour < event.window.end
}

pub fn settle(case: Case, cap: Cap) -> season.Statement fails season.Refusal {
  settle_on(Meter.of(case.readings), case, cap)
}

pub fn settle_on(meter: Meter, case: Case, cap: Cap) -> season.Statement fails season.Refusal {
  match cap {
    :capped => season.settle(meter, case.calendar, case.events)
    :uncapped => uncapped_season.settle(meter, case.calendar, case.events)
  }
}
