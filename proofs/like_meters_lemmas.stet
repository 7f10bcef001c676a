// The steps toward the rules in like_meters.stet.
part of proved

// Returns what the season with that mark finds, so that one lemma serves for both.
spec fn bases_for(
  cap: Cap,
  meter: Meter,
  calendar: Calendar,
  events: [PricedEvent],
) -> List<Basis>? {
  if cap is :capped and season.bases_for(meter, calendar, events) returns bases { return bases }
  if cap is :uncapped and uncapped_season.bases_for(meter, calendar, events) returns bases {
    return bases
  }

  none
}

proof fn season_pays_the_same(
  cap: Cap,
  a: Meter,
  b: Meter,
  calendar: Calendar,
  events: [PricedEvent],
) {
  require a.is_like(b)

  claim if bases_for(cap, a, calendar, events) is some(first)
      and bases_for(cap, b, calendar, events) is some(second) {
    pay_alike(a, b, first, second)
  }

  if schedule.in_order(events) returns ordered
      and schedule.listed_in(calendar, ordered) returns listed
      and bases_for(cap, a, calendar, events) is some(first)
      and bases_for(cap, b, calendar, events) is some(second) {
    prove every i in 0..first.size { are_alike(first[i], second[i]) } by {
      like_meters_give_same_baselines(a, b, listed, ordered[i].event)
    }

    like_bases_pay_the_same(a, b, first, second)
  }
}

// Either both statements are too large, or they pay the same.
spec fn pay_alike(a: Meter, b: Meter, first: [Basis], second: [Basis]) -> Bool {
  is_too_large(a, first) == is_too_large(b, second) and every one: Statement {
    every other: Statement {
      if are_lines_for(one.lines, a, first) and are_lines_for(other.lines, b, second) {
        pay_the_same(one, other)
      }
    }
  }
}

// They only differ in the problem that they give, if both baselines were refused.
spec fn are_alike(first: Basis, second: Basis) -> Bool {
  first.priced == second.priced
    and (first.answer == second.answer
      or (first.answer is :refused(_) and second.answer is :refused(_)))
}

proof fn like_bases_pay_the_same(a: Meter, b: Meter, first: [Basis], second: [Basis]) {
  require a.is_like(b), first.size == second.size
  require every i in 0..first.size { are_alike(first[i], second[i]) }

  claim pay_alike(a, b, first, second)

  prove every i in 0..first.size { first[i].saving(a) == second[i].saving(b) } by {
    if first[i].answer is :found(found) { same_saving(a, b, found) }
  }

  prove first.map(basis => basis.saving(a)) == second.map(basis => basis.saving(b))
  prove first.map(basis => basis.payment(a)) == second.map(basis => basis.payment(b))

  prove every one: Statement {
    every other: Statement {
      if are_lines_for(one.lines, a, first) and are_lines_for(other.lines, b, second) {
        pay_the_same(one, other)
      }
    }
  } by {
    if are_lines_for(one.lines, a, first) and are_lines_for(other.lines, b, second) {
      lines_add_up(one, a, first)
      lines_add_up(other, b, second)
    }
  }
}

proof fn lines_add_up(bill: Statement, meter: Meter, bases: [Basis]) {
  require are_lines_for(bill.lines, meter, bases)

  claim every i, entry in bill.lines {
    entry.paid_saving() == bases[i].saving(meter) and entry.paid_cents() == bases[i].payment(meter)
  }

  claim bill.total_saving == bases.sum(basis => basis.saving(meter))
  claim bill.total_payment == bases.sum(basis => basis.payment(meter))
}

proof fn same_saving(a: Meter, b: Meter, found: Baseline) {
  require a.is_like(b)
  claim line.exact_saving(a, found) == line.exact_saving(b, found)
}
