import ./helpers { empty_calendar, july, priced_event, readings_from, steady_readings }
import ./hours { Hours }
import ./meter { max_watt_hours }

const afternoon = priced_event(july(22), 14, 17).event

// It's 1,000 Wh for each hour of the window.
fn flat_baseline() -> Baseline {
  meter = Meter.of(steady_readings(usual_morning: 1, event_morning: 1, window_use: 1000))
  baseline.capped(meter, empty_calendar, afternoon)
}

fn using(amounts: [Int]) -> Meter { Meter.of(readings_from(july(22), 14, amounts)) }

fn hours_of(rows: [Int]) -> List<HourlyReduction> {
  rows.map(reduction => HourlyReduction {
    hour: 0,
    adjusted: 0,
    actual: 0,
    reduction,
    cap: :capped,
  })
}

test "a bad hour counts against its event" {
  line = against(using([400, 1100, 1000]), flat_baseline(), 50)
  :paid(paid) = line.outcome else panic("it's paid")
  expect paid.baseline == flat_baseline()
  expect paid.hours == [
    HourlyReduction { hour: 14, adjusted: 1000, actual: 400, reduction: 600, cap: :capped },
    HourlyReduction { hour: 15, adjusted: 1000, actual: 1100, reduction: -100, cap: :capped },
    HourlyReduction { hour: 16, adjusted: 1000, actual: 1000, reduction: 0, cap: :capped },
  ]

  expect "{line}" == "2026-07-22 14:00-17:00 capped: 500 Wh at 50 c/kWh, 25 c"
}

test "a saving is never negative" {
  expect "{against(using([900, 1300, 1000]), flat_baseline(), 50)}"
    == "2026-07-22 14:00-17:00 capped: 0 Wh at 50 c/kWh, 0 c"
}

test "a payment is rounded half up" {
  expect [499, 500, 1499, 1500, 2500].map(saving => payment_for(saving, 1)) == [0, 1, 1, 2, 3]
  expect payment_for(1000, 0) == 0
}

test "a line is held over its window's earliest bad hour" {
  conflict = readings_from(july(22), 15, [1]) + readings_from(july(22), 15, [2])
  expect against(Meter.of(conflict), flat_baseline(), 50).outcome is :held(:missing_reading(_, 14))
  expect "{against(Meter.of(conflict + readings_from(july(22), 14, [1])), flat_baseline(), 50)}"
    == "2026-07-22 14:00-17:00 capped: held, the readings for 2026-07-22 at 15:00 disagree"
}

test "a window prints with two digits, and may end at 24:00" {
  morning = Hours { start: 0, end: 1 }
  (start, end, expected) = each((1, 9, "01:00-09:00"), (23, 24, "23:00-24:00"))
  event = Event { date: july(2), morning, window: Hours { start, end } }
  expect "{held(PricedEvent { event, price: 0 }, :uncapped, :too_few_eligible_days)}"
    == "2026-07-02 {expected} uncapped: held, there aren't ten eligible days before the event"
}

test "the largest saving and payment are exact, and one more is refused" {
  largest = Int.max_value()
  expect saving_over(hours_of([largest, 7, -7])) == largest
  expect saving_over(hours_of([largest, 1])) fails :too_large
  expect payment_for(largest, 1000) == largest
  expect payment_for(1000, largest) == largest
  expect payment_for(largest, largest) fails :too_large

  // The second comes to the largest Int and a half.
  expect payment_for(6_148_914_691_236_517_204, 1500) == largest - 1
  expect payment_for(6_148_914_691_236_517_205, 1500) fails :too_large
}

test "a saving that's too large is refused even if it's free, unless the line is held" {
  readings = steady_readings(usual_morning: 1, event_morning: 100, window_use: max_watt_hours)
  huge = baseline.uncapped(Meter.of(readings), empty_calendar, afternoon)
  expect against(using([0, 0, 0]), huge, 0) fails :too_large
  expect against(using([0, 0]), huge, 0).outcome is :held(:missing_reading(_, 16))
}
