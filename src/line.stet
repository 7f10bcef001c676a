// Settles one event of a season, by pricing what was saved against its baseline.
import ../baseline { Baseline, Cap, Event }
import ./meter { Hour, Meter, WattHours }
import ./problem { Problem }
import ./refusal { Refusal }
import ./rounding { divide_half_up }
import ./schedule { Price, PricedEvent }

const watt_hours_per_kilowatt_hour = 1000

// One hour of a paid event, in watt-hours. The reduction is the adjusted baseline less the actual
// use, and may be negative. It has a mark of its own, since it may be printed or saved alone.
pub data HourlyReduction { hour: Hour, adjusted: Int, actual: WattHours, reduction: Int, cap: Cap }

// What an event earned. Only this module can make or change one.
pub type Paid {
  pub readonly baseline: Baseline,
  pub readonly hours: List<HourlyReduction>,
  pub readonly saving: Int,   // This is in watt-hours.
  pub readonly payment: Int,  // This is in cents.
}

pub type Outcome = paid(Paid) | held(Problem)

// One event of a statement. Only this module can make or change one.
pub type Line {
  pub readonly cap: Cap,
  pub readonly event: Event,
  pub readonly price: Price,
  pub readonly outcome: Outcome,
}

pub Line is Shown {
  fn text(self) -> Text {
    window = "{@event.window.start.zero_pad(2)}:00-{@event.window.end.zero_pad(2)}:00"
    outcome = match @outcome {
      :paid(paid) => "{paid.saving} Wh at {@price} c/kWh, {paid.payment} c"
      :held(problem) => "held, {problem}"
    }

    "{@event.date} {window} {@cap}: {outcome}"
  }
}

pub fn held(priced: PricedEvent, cap: Cap, problem: Problem) -> Line {
  Line { cap, event: priced.event, price: priced.price, outcome: :held(problem) }
}

// Pays for the baseline's event, or holds it over the earliest hour of its window that's missing or
// in conflict.
pub fn against(meter: Meter, baseline: Baseline, price: Price) -> Line fails Refusal {
  hours = reductions(meter, baseline) catch problem {
    return held(PricedEvent { event: baseline.event, price }, baseline.cap, problem)
  }

  saving = saving_over(hours)
  paid = Paid { baseline, hours, saving, payment: payment_for(saving, price) }
  Line { cap: baseline.cap, event: baseline.event, price, outcome: :paid(paid) }
}

fn reductions(meter: Meter, baseline: Baseline) -> List<HourlyReduction> fails Problem {
  var hours = List<HourlyReduction>()
  for row in baseline.hours {
    actual = meter.reading(baseline.event.date, row.hour)
    hours.push(HourlyReduction {
      hour: row.hour,
      adjusted: row.adjusted,
      actual,
      reduction: row.adjusted - actual,
      cap: row.cap,
    })
  }

  hours
}

fn saving_over(hours: [HourlyReduction]) -> Int fails Refusal {
  // The sum may pass the largest Int, and be brought back under it by a later hour.
  var net: i128 = 0
  for row in hours { net += row.reduction }

  Int.of(max(net, 0)) else fail :too_large
}

fn payment_for(saving: Int, price: Price) -> Int fails Refusal {
  proved require saving >= 0

  Int.of(divide_half_up(i128(saving) * price, watt_hours_per_kilowatt_hour)) else fail :too_large
}
