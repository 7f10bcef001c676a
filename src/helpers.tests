import time { Date }
import ../baseline { Event }
import ../season
import ./calendar { Calendar, PastEvent }
import ./hours { Hour, Hours }
import ./meter { Meter, Reading }
import ./schedule { PricedEvent }

pub const empty_calendar = Calendar { holidays: Set(), past_events: [] }

pub fn date(text: Str) -> Date { Date.parse(text) else panic("a test's date is valid") }

// The tests are set in July 2026, whose Mondays are the 6th, 13th, 20th and 27th.
pub fn july(day: Int) -> Date { Date.of(2026, 7, day) else panic("July has that day") }

pub fn in_july(days: [Int]) -> List<Date> { days.map(day => july(day)) }

pub fn past_event(date: Date, start: Hour, end: Int) -> PastEvent {
  PastEvent { date, window: Hours { start, end } }
}

// Its morning is from 10:00 to 13:00.
pub fn priced_event(date: Date, start: Hour, end: Int, price: Int = 50) -> PricedEvent {
  event = Event { date, morning: Hours { start: 10, end: 13 }, window: Hours { start, end } }
  PricedEvent { event, price }
}

// These are the eligible days for an event on July 22nd, if the calendar is empty.
pub fn ten_days() -> List<Date> { in_july([21, 20, 17, 16, 15, 14, 13, 10, 9, 8]) }

// Returns a day's readings for a run of hours.
pub fn readings_from(date: Date, first_hour: Hour, amounts: [Int]) -> List<Reading> {
  var readings = List<Reading>()
  for i, watt_hours in amounts {
    readings.push(Reading { date, hour: first_hour + i, watt_hours })
  }

  readings
}

// Returns the special readings, and the usual ones for every other hour.
pub fn in_place_of(special: [Reading], usual: [Reading]) -> List<Reading> {
  special
    + usual.filter(r => not special.any(other => other.date == r.date and other.hour == r.hour))
}

// Returns those readings, and one of `usual` for every other hour of July.
pub fn july_readings(special: [Reading], usual: Int = 1000) -> List<Reading> {
  in_place_of(
    special,
    july(1).through(july(31)).flat_map(day => readings_from(day, 0, [usual; 24])),
  )
}

// Returns July's readings from 10:00 to 17:00, for a site whose days are all alike but for the
// morning of the 22nd. A morning's whole use is in hour 12, and each hour from 14:00 uses
// `window_use`.
pub fn steady_readings(usual_morning: Int, event_morning: Int, window_use: Int) -> List<Reading> {
  july(1).through(july(31)).flat_map(day => {
    morning = if day == july(22) { event_morning } else { usual_morning }
    readings_from(day, 10, [0, 0, morning, 0, window_use, window_use, window_use])
  })
}

// Returns the lines that the capped statement prints, with nothing else in the calendar.
pub fn printed(meter: Meter, events: [PricedEvent]) -> List<Text> {
  "{season.settle(meter, empty_calendar, events)}".split('\n').map(row => copy row)
}
