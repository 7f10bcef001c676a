// Settles one event of a season, by pricing what was saved against its baseline.
import ../baseline { Baseline, Cap, Event }
import ./hours { Hour, clock_time }
import ./meter { Meter, WattHours }
import ./problem { Problem }
import ./refusal { Refusal }
import ./rounding { divide_half_up, rounds_half_up }
import ./schedule { Price, PricedEvent }

const watt_hours_per_kilowatt_hour = 1000

// One hour of a paid event, in watt-hours. The reduction is the adjusted baseline less the actual
// use, and may be negative. It has a mark of its own, since it may be printed or saved alone.
pub data HourlyReduction { hour: Hour, adjusted: Int, actual: WattHours, reduction: Int, cap: Cap }

// What an event earned. Only this module can make or change one.
pub type Paid {
  pub readonly baseline: Baseline,
  pub readonly hours: List<HourlyReduction>,
  pub readonly saving: Int,   // This is in watt-hours.
  pub readonly payment: Int,  // This is in cents.
}
  claim follow_baseline(@hours, @baseline)
  claim @saving == max(0, @hours.sum(row => row.reduction)) and @payment >= 0

pub type Outcome = paid(Paid) | held(Problem)

// One event of a statement. Only this module can make or change one.
pub type Line {
  pub readonly cap: Cap,
  pub readonly event: Event,
  pub readonly price: Price,
  pub readonly outcome: Outcome,
}
  // A line is paid for its own window, and each of its hours carries its mark.
  claim if @outcome is :paid(paid) {
    paid.baseline.event == @event and paid.baseline.cap == @cap and every row in paid.hours {
      row.cap == @cap and @event.window.start <= row.hour < @event.window.end
    }
  }

  claim if @outcome is :paid(paid) { rounds_half_up(paid.payment, paid.saving * @price, 1000) }

pub Line is Shown {
  fn text(self) -> Text {
    window = "{clock_time(@event.window.start)}-{clock_time(@event.window.end)}"
    outcome = match @outcome {
      :paid(paid) => "{paid.saving} Wh at {@price} c/kWh, {paid.payment} c"
      :held(problem) => "held, {problem}"
    }

    "{@event.date} {window} {@cap}: {outcome}"
  }
}

pub fn held(priced: PricedEvent, cap: Cap, problem: Problem) -> Line {
  Line { cap, event: priced.event, price: priced.price, outcome: :held(problem) }
}

// Pays for the baseline's event, or holds it over the earliest hour of its window that's missing or
// in conflict.
pub fn against(meter: Meter, baseline: Baseline, price: Price) -> Line fails Refusal {
  claim if succeeds { result.is_against(meter, baseline) and result.price == price }
  claim succeeds or fails :too_large
  claim fails
    == (exact_saving(meter, baseline) > Int.max_value()
      or exact_payment(exact_saving(meter, baseline), price) > Int.max_value())

  hours = reductions(meter, baseline) catch problem {
    return held(PricedEvent { event: baseline.event, price }, baseline.cap, problem)
  }

  saving = saving_over(hours)
  paid = Paid { baseline, hours, saving, payment: payment_for(saving, price) }
  Line { cap: baseline.cap, event: baseline.event, price, outcome: :paid(paid) }
}

fn reductions(meter: Meter, baseline: Baseline) -> List<HourlyReduction> fails Problem {
  claim succeeds == meter.covers(baseline.event.date, baseline.event.window)
  claim if fails problem { is_first_bad_hour(problem, meter, baseline.event) }
  claim if succeeds {
    follow_baseline(result, baseline)
      and every row in result { row.actual == meter.use_at(baseline.event.date, row.hour) }
  }

  var hours = List<HourlyReduction>()
  for at, row in baseline.hours {
    invariant every hour in baseline.event.window.start..baseline.event.window.start + at {
      meter.knows(baseline.event.date, hour)
    }

    actual = meter.reading(baseline.event.date, row.hour)
    hours.push(HourlyReduction {
      hour: row.hour,
      adjusted: row.adjusted,
      actual,
      reduction: row.adjusted - actual,
      cap: row.cap,
    })
  }

  hours
}

fn saving_over(hours: [HourlyReduction]) -> Int fails Refusal {
  // The sum may pass the largest Int, and be brought back under it by a later hour.
  var net: i128 = 0
  for row in hours { net += row.reduction }

  Int.of(max(net, 0)) else fail :too_large
}

fn payment_for(saving: Int, price: Price) -> Int fails Refusal {
  proved require saving >= 0

  Int.of(divide_half_up(i128(saving) * price, watt_hours_per_kilowatt_hour)) else fail :too_large
}

// The claims are written in terms of these definitions, which are never compiled.

pub spec fn Line.paid_hours(self) -> [HourlyReduction] {
  if @outcome is :paid(paid) { paid.hours } else { [] }
}

pub spec fn Line.paid_saving(self) -> Int {
  if @outcome is :paid(paid) { paid.saving } else { 0 }
}

pub spec fn Line.paid_cents(self) -> Int {
  if @outcome is :paid(paid) { paid.payment } else { 0 }
}

// The line is paid on that baseline and the meter's readings, unless one of those is bad.
pub spec fn Line.is_against(self, meter: Meter, baseline: Baseline) -> Bool {
  @event == baseline.event and @cap == baseline.cap and match @outcome {
    :paid(paid) => meter.covers(@event.date, @event.window)
      and paid.baseline == baseline
      and (every row in paid.hours { row.actual == meter.use_at(@event.date, row.hour) })
      and paid.saving == exact_saving(meter, baseline)
      and paid.payment == exact_payment(paid.saving, @price)
    :held(problem) =>
      not meter.covers(@event.date, @event.window) and is_first_bad_hour(problem, meter, @event)
  }
}

spec fn follow_baseline(hours: [HourlyReduction], baseline: Baseline) -> Bool {
  hours.size == baseline.hours.size and every i, row in hours {
    row.hour == baseline.hours[i].hour
      and row.adjusted == baseline.hours[i].adjusted
      and row.cap == baseline.cap
      and row.reduction == row.adjusted - row.actual
  }
}

spec fn is_first_bad_hour(problem: Problem, meter: Meter, event: Event) -> Bool {
  meter.has_problem(problem, [event.date], event.window.start, event.window.end) and match problem {
    :missing_reading(_, hour)
      | :conflicting_readings(_, hour) => every earlier in event.window.start..hour {
        meter.knows(event.date, earlier)
      }
    else => false
  }
}

// This has no upper limit, and is zero for a line that's held.
pub spec fn exact_saving(meter: Meter, baseline: Baseline) -> Int {
  if not meter.covers(baseline.event.date, baseline.event.window) { return 0 }
  max(0, baseline.hours.sum(row => row.adjusted - meter.use_at(baseline.event.date, row.hour)))
}

pub spec fn exact_payment(saving: Int, price: Int) -> Int { (saving * price + 500) / 1000 }
