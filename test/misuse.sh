#!/bin/sh
# Shows that another program can't change or forge a baseline or a statement, and can't leave out an
# input.
set -e
. test/kit.sh

new_tool

# Writes a program that has the declarations $1.
declaring() {
  cat > src/main.stet <<PROGRAM
import acme/baseline { Baseline, Calendar, Event, HourlyBaseline, Hours, Meter, PastEvent }
import acme/baseline { QuarterReading, Reading }
import acme/baseline/season { HourlyReduction, Line, Paid, PricedEvent, Statement }
import json { Json }
import time { Date }

$1

fn main() {}
PROGRAM
}

accepted() { declaring "$1"; prints '' src/main.stet; }
misuse() { declaring "$2"; refused "$1" src/main.stet; }

# Each field of the type $1 can be read, so it's only the write that's refused. If the type could be
# decoded, a caller could read one back with its marks changed.
is_read_only() {
  type=$1
  shift
  accepted "fn look(value: $type) { $(printf '_ = value.%s; ' "$@")}"
  for field; do
    misuse private-field "fn change(edit value: $type, other: $type) { value.$field = other.$field }"
  done

  misuse "unmet-trait.*$type" "data Saved { value: $type }
Saved is Json"
}

is_read_only Baseline cap event eligible_days chosen_days mornings hours
is_read_only Statement cap lines total_saving total_payment held_count
is_read_only Line cap event price outcome
is_read_only Paid baseline hours saving payment

# Nor can a part of one be changed, or a changed copy be built.
misuse private-field 'fn change(edit result: Baseline) { result.cap = :capped }'
misuse private-field 'fn change(edit result: Baseline) { result.hours[0].cap = :capped }'
misuse private-field 'fn change(edit result: Baseline) { result.hours[0].adjusted = 2000 }'
misuse private-field 'fn change(edit bill: Statement, entry: Line) { bill.lines.push(entry) }'
misuse private-field 'fn change(edit paid: Paid) { paid.hours[0].cap = :uncapped }'
misuse private-field 'fn forge(result: Baseline) { _ = Baseline { ..result, cap: :capped } }'
misuse private-field 'fn forge(bill: Statement) { _ = Statement { ..bill, cap: :uncapped } }'
misuse private-field 'fn forge(entry: Line) { _ = Line { ..entry, cap: :uncapped } }'
misuse private-field 'fn forge(paid: Paid) { _ = Paid { ..paid, payment: 1 } }'

# With a meter's entries in reach, a caller could clear a conflict.
misuse private-field 'fn look(meter: Meter) { _ = meter.entries.size }'

# Only the package's own proofs may name this step.
misuse 'bases_for.*internal' \
  'fn step(meter: Meter, calendar: Calendar) { _ = season.bases_for(meter, calendar, []) }'

# A meter is made from one kind of reading or the other.
make='fn make(hourly: Reading, quarter: QuarterReading)'
accepted "$make { _ = Meter.of([hourly]); _ = Meter.of_quarter_hours([quarter]) }"
misuse type-mismatch "$make { _ = Meter.of([hourly, quarter]) }"
misuse type-mismatch "$make { _ = Meter.of_quarter_hours([quarter, hourly]) }"

# A default for any of these would change what's paid to a caller who forgot it.
incomplete() { misuse missing-field "fn build(date: Date, event: Event) { _ = $1 }"; }

incomplete 'Calendar { holidays: Set() }'
incomplete 'Calendar { past_events: [] }'
incomplete 'PastEvent { date }'
incomplete 'PastEvent { window: event.window }'
incomplete 'Event { morning: event.morning, window: event.window }'
incomplete 'Event { date, window: event.window }'
incomplete 'Event { date, morning: event.morning }'
incomplete 'Hours { start: 14 }'
incomplete 'Hours { end: 15 }'
incomplete 'HourlyBaseline { hour: 14, unadjusted: 1000, adjusted: 2000 }'
incomplete 'Reading { hour: 14, watt_hours: 1000 }'
incomplete 'Reading { date, watt_hours: 1000 }'
incomplete 'Reading { date, hour: 14 }'
incomplete 'QuarterReading { hour: 14, minute: 15, watt_hours: 250 }'
incomplete 'QuarterReading { date, minute: 15, watt_hours: 250 }'
incomplete 'QuarterReading { date, hour: 14, watt_hours: 250 }'
incomplete 'QuarterReading { date, hour: 14, minute: 15 }'
incomplete 'PricedEvent { event }'
incomplete 'HourlyReduction { hour: 14, adjusted: 2, actual: 1, reduction: 1 }'
