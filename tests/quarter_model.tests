// Compares a quarter-hour meter with a slow, plain model, which searches the whole list for each
// quarter.
import baseline { Hour, Meter, QuarterReading }
import random
import time { Date }
import ../src/helpers { july }

// Most quarters are given once. The amounts are small, so that a repeat is often alike.
fn random_readings(edit rng: random.Rng) -> List<QuarterReading> {
  var readings = List<QuarterReading>()
  for day in 1..=2 {
    for hour in 0..24 {
      for minute in 0..60 by 15 {
        copies = rng.choice([0, 1, 1, 1, 1, 1, 2, 3]) else panic("there's a choice")
        for _ in 0..copies {
          readings.push(QuarterReading { date: july(day), hour, minute, watt_hours: rng.below(3) })
        }
      }
    }
  }

  rng.shuffle(edit readings)
  readings
}

fn model(readings: [QuarterReading], date: Date, hour: Hour) -> Int fails baseline.Problem {
  given = readings.filter(r => r.date == date and r.hour == hour)
  if given.any(a => given.any(b => a.minute == b.minute and a != b)) {
    fail :conflicting_readings(date, hour)
  }

  var total = 0
  for minute in [0, 15, 30, 45] {
    reading = given.first_where(r => r.minute == minute) else fail :missing_reading(date, hour)
    total += reading.watt_hours
  }

  total
}

test "every hour agrees with the model, in any order" (seed: u32) {
  var rng = random.new(seed)
  readings = random_readings(edit rng)
  var shuffled = copy readings
  rng.shuffle(edit shuffled)

  meter = Meter.of_quarter_hours(shuffled)
  for date in july(1).through(july(3)) {
    for hour in 0..24 {
      expected = "{model(readings, date, hour)}" catch problem { "{problem}" }
      expect ("{meter.reading(date, hour)}" catch problem { "{problem}" }) == expected
    }
  }
}
