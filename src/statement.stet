// Settles a whole season, and adds it up.
import ../baseline { Baseline, Cap }
import ./line { Line }
import ./meter { Meter }
import ./problem { Problem }
import ./refusal { Refusal }
import ./schedule { PricedEvent }

// An event, with what came of asking for its baseline.
pub data Basis { priced: PricedEvent, baseline: Answer }

pub type Answer = found(Baseline) | refused(Problem)

// One customer's season. Only this module can make or change one.
pub type Statement {
  pub readonly cap: Cap,
  pub readonly lines: List<Line>,
  pub readonly total_saving: Int,   // This is in watt-hours.
  pub readonly total_payment: Int,  // This is in cents.
  pub readonly held_count: Int,
}
  claim every i in 0..@lines.size {
    every j in 0..i { schedule.comes_before(@lines[j].event, @lines[i].event) }
  }

  // No hour is paid twice, whether by two lines or by one.
  claim every i, first in @lines {
    every j, second in @lines {
      if first.event.date == second.event.date {
        every m, a in first.paid_hours() {
          every n, b in second.paid_hours() { a.hour != b.hour or (i == j and m == n) }
        }
      }
    }
  }

  claim @total_saving == @lines.sum(entry => entry.paid_saving())
  claim @total_payment == @lines.sum(entry => entry.paid_cents())
  claim @held_count == @lines.count(entry => entry.outcome is :held(_))
  claim every entry in @lines { entry.cap == @cap }

pub Statement is Shown {
  fn text(self) -> Text {
    var text = ""
    for entry in @lines { text.add("{entry}\n") }
    text + "Total {@cap}: {@total_saving} Wh, {@total_payment} c, {@held_count} held"
  }
}

// The caller finds the baselines. If this module named `baseline.uncapped`, a team that bans it
// couldn't build a capped statement either.
pub fn settle(meter: Meter, cap: Cap, bases: [Basis]) -> Statement fails Refusal {
  proved require every basis in bases { basis.fits(cap) }
  proved require every i in 0..bases.size {
    every j in 0..i {
      schedule.comes_before(bases[j].priced.event, bases[i].priced.event)
    }
  }

  claim if succeeds {
    result.cap == cap and are_lines_for(result.lines, meter, bases)
  }

  claim if is_too_large(meter, bases) { fails :too_large } else { succeeds }

  var lines = List<Line>()
  for at, basis in bases {
    invariant are_lines_for(lines, meter, bases[..at]) and every entry in lines { entry.cap == cap }
    invariant lines.sum(entry => entry.paid_saving()) == bases[..at].sum(done => done.saving(meter))
    invariant lines.sum(entry => entry.paid_cents()) == bases[..at].sum(done => done.payment(meter))

    lines.push(match basis.baseline {
      :found(found) => line.against(meter, found, basis.priced.price)
      :refused(problem) => line.held(basis.priced, cap, problem)
    })
  }

  add_up(cap, lines)
}

fn add_up(cap: Cap, take lines: List<Line>) -> Statement fails Refusal {
  proved require every entry in lines { entry.cap == cap }
  proved require every i in 0..lines.size {
    every j in 0..i { schedule.comes_before(lines[j].event, lines[i].event) }
  }

  claim if succeeds { result.cap == cap and result.lines == old lines }
  claim succeeds or fails :too_large
  claim fails
    == ((old lines).sum(entry => entry.paid_saving()) > Int.max_value()
      or (old lines).sum(entry => entry.paid_cents()) > Int.max_value())

  var total_saving = 0, total_payment = 0, held_count = 0
  for entry in lines {
    match entry.outcome {
      :paid(paid) => {
        total_saving = total_saving.checked_add(paid.saving) else fail :too_large
        total_payment = total_payment.checked_add(paid.payment) else fail :too_large
      }
      :held(_) => held_count += 1
    }
  }

  Statement { cap, lines, total_saving, total_payment, held_count }
}

// The claims are written in terms of these definitions, which are never compiled.

spec fn Basis.fits(self, cap: Cap) -> Bool {
  if @baseline is :found(found) { found.cap == cap and found.event == @priced.event }
}

pub spec fn are_lines_for(lines: [Line], meter: Meter, bases: [Basis]) -> Bool {
  lines.size == bases.size and every i, entry in lines { is_line_for(entry, meter, bases[i]) }
}

pub spec fn is_line_for(entry: Line, meter: Meter, basis: Basis) -> Bool {
  entry.event == basis.priced.event and entry.price == basis.priced.price and match basis.baseline {
    :found(found) => entry.is_against(meter, found)
    :refused(problem) => entry.outcome is :held(reason) and reason == problem
  }
}

// A total is over the largest Int when it's worked out with no limit.
pub spec fn is_too_large(meter: Meter, bases: [Basis]) -> Bool {
  bases.sum(basis => basis.saving(meter)) > Int.max_value()
    or bases.sum(basis => basis.payment(meter)) > Int.max_value()
}

pub spec fn Basis.saving(self, meter: Meter) -> Int {
  claim result >= 0

  if @baseline is :found(found) { line.exact_saving(meter, found) } else { 0 }
}

pub spec fn Basis.payment(self, meter: Meter) -> Int {
  claim result >= 0

  line.exact_payment(@saving(meter), @priced.price)
}
