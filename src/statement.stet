// Settles a whole season, and adds it up.
import ../baseline { Baseline, Calendar, Cap, Event }
import ./line { Line }
import ./meter { Meter }
import ./problem { Problem }
import ./refusal { Refusal }
import ./schedule { PricedEvent }

// One customer's season. Only this module can make or change one.
pub type Statement {
  pub readonly cap: Cap,
  pub readonly lines: List<Line>,
  pub readonly total_saving: Int,   // This is in watt-hours.
  pub readonly total_payment: Int,  // This is in cents.
  pub readonly held_count: Int,
}

pub Statement is Shown {
  fn text(self) -> Text {
    var text = ""
    for each_line in @lines { text.add("{each_line}\n") }
    text + "Total {@cap}: {@total_saving} Wh, {@total_payment} c, {@held_count} held"
  }
}

// The caller passes in the call that gives each baseline. If this module named `baseline.uncapped`,
// a team that bans it couldn't build a capped statement either.
pub fn settle(
  meter: Meter,
  calendar: Calendar,
  events: [PricedEvent],
  cap: Cap,
  baseline_for: fn(Meter, Calendar, Event) -> Baseline fails Problem,
) -> Statement fails Refusal {
  ordered = schedule.in_order(events)
  listed = schedule.listed_in(calendar, ordered)

  var lines = List<Line>()
  for priced in ordered {
    found = baseline_for(meter, listed, priced.event) catch problem {
      lines.push(line.held(priced, cap, problem))
      continue
    }

    lines.push(line.against(meter, found, priced.price))
  }

  add_up(cap, lines)
}

fn add_up(cap: Cap, take lines: List<Line>) -> Statement fails Refusal {
  var total_saving = 0, total_payment = 0, held_count = 0
  for each_line in lines {
    match each_line.outcome {
      :paid(paid) => {
        total_saving = total_saving.checked_add(paid.saving) else fail :too_large
        total_payment = total_payment.checked_add(paid.payment) else fail :too_large
      }
      :held(_) => held_count += 1
    }
  }

  Statement { cap, lines, total_saving, total_payment, held_count }
}
