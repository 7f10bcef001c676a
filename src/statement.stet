// Settles a whole season, and adds it up.
import ../baseline { Baseline, Calendar, Cap, Event }
import ./line { Line }
import ./meter { Meter }
import ./problem { Problem }
import ./refusal { Refusal }
import ./schedule { PricedEvent }

// What one line of a statement is worked out from, besides the readings in its window.
pub data Basis { priced: PricedEvent, answer: Answer }

// What came of asking for an event's baseline. If that was refused, the event's line is held.
pub type Answer = found(Baseline) | refused(Problem)

// This is `baseline.capped` or `baseline.uncapped`. The caller passes it in, since if this module
// named the second, a team that bans it couldn't build a capped statement either.
type FindBaseline = pure fn(Meter, Calendar, Event) -> Baseline fails Problem

// One customer's season. Only this module can make or change one.
pub type Statement {
  pub readonly cap: Cap,
  pub readonly lines: List<Line>,
  pub readonly total_saving: Int,   // This is in watt-hours.
  pub readonly total_payment: Int,  // This is in cents.
  pub readonly held_count: Int,
}
  claim every i in 0..@lines.size {
    every j in 0..i { schedule.comes_before(@lines[j].event, @lines[i].event) }
  }

  // No hour is paid twice, whether by two lines or by one.
  claim every i, first in @lines {
    every j, second in @lines {
      if first.event.date == second.event.date {
        every m, a in first.paid_hours() {
          every n, b in second.paid_hours() { a.hour != b.hour or (i == j and m == n) }
        }
      }
    }
  }

  claim @total_saving == @lines.sum(entry => entry.paid_saving())
  claim @total_payment == @lines.sum(entry => entry.paid_cents())
  claim @held_count == @lines.count(entry => entry.outcome is :held(_))
  claim every entry in @lines { entry.cap == @cap }

pub Statement is Shown {
  fn text(self) -> Text {
    var text = ""
    for entry in @lines { text.add("{entry}\n") }
    text + "Total {@cap}: {@total_saving} Wh, {@total_payment} c, {@held_count} held"
  }
}

// Returns each different event in order, with a baseline that allows for the whole season.
pub fn find_bases(
  meter: Meter,
  calendar: Calendar,
  events: [PricedEvent],
  find: FindBaseline,
) -> List<Basis> fails Refusal {
  claim succeeds == schedule.in_order(events) succeeds
  claim if succeeds { are_bases_for(result, meter, calendar, events, find) }

  ordered = schedule.in_order(events)
  listed = schedule.listed_in(calendar, ordered)
  ordered.map(priced => Basis {
    priced,
    answer: :found(find(meter, listed, priced.event)) catch problem { :refused(problem) },
  })
}

// Returns a line for each basis, with the totals.
pub fn settle(meter: Meter, cap: Cap, bases: [Basis]) -> Statement fails Refusal {
  proved require every basis in bases { basis.fits(cap) }
  proved require every i in 0..bases.size {
    every j in 0..i {
      schedule.comes_before(bases[j].priced.event, bases[i].priced.event)
    }
  }

  claim if succeeds {
    result.cap == cap and are_lines_for(result.lines, meter, bases)
  }

  claim if is_too_large(meter, bases) { fails :too_large } else { succeeds }

  var lines = List<Line>()
  for at, basis in bases {
    invariant are_lines_for(lines, meter, bases[..at]) and every entry in lines { entry.cap == cap }
    invariant lines.sum(entry => entry.paid_saving()) == bases[..at].sum(done => done.saving(meter))
    invariant lines.sum(entry => entry.paid_cents()) == bases[..at].sum(done => done.payment(meter))

    lines.push(match basis.answer {
      :found(found) => line.against(meter, found, basis.priced.price)
      :refused(problem) => line.held(basis.priced, cap, problem)
    })
  }

  add_up(cap, lines)
}

fn add_up(cap: Cap, take lines: List<Line>) -> Statement fails Refusal {
  proved require every entry in lines { entry.cap == cap }
  proved require every i in 0..lines.size {
    every j in 0..i { schedule.comes_before(lines[j].event, lines[i].event) }
  }

  claim if succeeds { result.cap == cap and result.lines == old lines }
  claim succeeds or fails :too_large
  claim fails
    == ((old lines).sum(entry => entry.paid_saving()) > Int.max_value()
      or (old lines).sum(entry => entry.paid_cents()) > Int.max_value())

  var total_saving = 0, total_payment = 0, held_count = 0
  for entry in lines {
    match entry.outcome {
      :paid(paid) => {
        total_saving = total_saving.checked_add(paid.saving) else fail :too_large
        total_payment = total_payment.checked_add(paid.payment) else fail :too_large
      }
      :held(_) => held_count += 1
    }
  }

  Statement { cap, lines, total_saving, total_payment, held_count }
}

// The claims are written in terms of these definitions, which are never compiled.

// Each answer is what `find` gives once the season's events are added to the calendar.
pub spec fn are_bases_for(
  bases: [Basis],
  meter: Meter,
  calendar: Calendar,
  events: [PricedEvent],
  find: FindBaseline,
) -> Bool {
  if schedule.in_order(events) returns ordered
      and schedule.listed_in(calendar, ordered) returns listed {
    bases.size == ordered.size and every i, basis in bases {
      basis.priced == ordered[i] and match basis.answer {
        :found(found) => find(meter, listed, basis.priced.event) returns same and same == found
        :refused(problem) => find(meter, listed, basis.priced.event) fails problem
      }
    }
  }
}

// This is `bases_for` in season.stet or in uncapped_season.stet.
type FindBases = pure fn(Meter, Calendar, [PricedEvent]) -> List<Basis> fails Refusal

// No two events overlap, the totals fit, and each line is the one for its basis.
pub spec fn settles(
  statement: Statement,
  meter: Meter,
  calendar: Calendar,
  events: [PricedEvent],
  bases_for: FindBases,
) -> Bool {
  not schedule.have_overlap(events)
    and bases_for(meter, calendar, events) returns bases
    and not is_too_large(meter, bases)
    and are_lines_for(statement.lines, meter, bases)
}

// The refusal is a true one, and an overlap comes ahead of a total that's too large.
pub spec fn prevents_statement(
  refusal: Refusal,
  meter: Meter,
  calendar: Calendar,
  events: [PricedEvent],
  bases_for: FindBases,
) -> Bool {
  match refusal {
    :events_overlap(date, hour) =>
      schedule.is_first_shared_hour(events, date, hour) and bases_for(meter, calendar, events) fails
    :too_large => not schedule.have_overlap(events)
      and bases_for(meter, calendar, events) returns bases
      and is_too_large(meter, bases)
  }
}

spec fn Basis.fits(self, cap: Cap) -> Bool {
  if @answer is :found(found) { found.cap == cap and found.event == @priced.event }
}

pub spec fn are_lines_for(lines: [Line], meter: Meter, bases: [Basis]) -> Bool {
  lines.size == bases.size and every i, entry in lines { is_line_for(entry, meter, bases[i]) }
}

pub spec fn is_line_for(entry: Line, meter: Meter, basis: Basis) -> Bool {
  entry.event == basis.priced.event and entry.price == basis.priced.price and match basis.answer {
    :found(found) => entry.is_against(meter, found)
    :refused(problem) => entry.outcome is :held(reason) and reason == problem
  }
}

// A total is over the largest Int when it's worked out with no limit.
pub spec fn is_too_large(meter: Meter, bases: [Basis]) -> Bool {
  bases.sum(basis => basis.saving(meter)) > Int.max_value()
    or bases.sum(basis => basis.payment(meter)) > Int.max_value()
}

pub spec fn Basis.saving(self, meter: Meter) -> Int {
  claim result >= 0

  if @answer is :found(found) { line.exact_saving(meter, found) } else { 0 }
}

pub spec fn Basis.payment(self, meter: Meter) -> Int {
  claim result >= 0

  line.exact_payment(@saving(meter), @priced.price)
}
