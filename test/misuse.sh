#!/bin/sh
# Shows that another program can't change or forge a baseline or a statement, and can't leave out an
# input.
set -e
. test/app.sh

# Each field can be read, so it's only the write that's refused.
fields='cap event eligible_days chosen_days mornings hours'
reads=$capped
for field in $fields; do reads="$reads; _ = result.$field"; done
prints 'capped 1200' "$no_ban" "$reads"

for field in $fields; do
  refused private-field "$no_ban" \
    "var $uncapped; result.$field = baseline.capped(meter, calendar, event).$field"
done

refused private-field "$no_ban" "var $uncapped; result.cap = :capped"
refused private-field "$no_ban" "var $uncapped; result.hours[0].cap = :capped"
refused private-field "$no_ban" "var $capped; result.hours[0].adjusted = 2000"
refused private-field "$no_ban" "$uncapped; _ = baseline.Baseline { ..result, cap: :capped }"

# If a baseline could be decoded, a caller could read one back with its marks changed.
refused 'unmet-trait.*Baseline' "$no_ban" "$capped" 'import json { Json }
data Saved { result: baseline.Baseline }
Saved is Json'

# With a meter's entries in reach, a caller could clear a conflict.
refused private-field "$no_ban" "$capped; _ = meter.entries.size"

# A meter is made from one kind of reading or the other.
kinds="$capped; hourly = Reading { date, hour: 14, watt_hours: 1000 }
  quarter = baseline.QuarterReading { date, hour: 15, minute: 0, watt_hours: 250 }"
prints 'capped 1200' "$no_ban" "$kinds; _ = Meter.of([hourly]); _ = Meter.of_quarter_hours([quarter])"
refused type-mismatch "$no_ban" "$kinds; _ = Meter.of([hourly, quarter])"
refused type-mismatch "$no_ban" "$kinds; _ = Meter.of_quarter_hours([quarter, hourly])"

# A default for any of these would change what's paid to a caller who forgot it.
incomplete() { refused missing-field "$no_ban" "$capped; _ = $1"; }

incomplete 'Calendar { holidays: Set() }'
incomplete 'Calendar { past_events: [] }'
incomplete 'baseline.PastEvent { date }'
incomplete 'baseline.PastEvent { window: event.window }'
incomplete 'Event { morning: event.morning, window: event.window }'
incomplete 'Event { date, window: event.window }'
incomplete 'Event { date, morning: event.morning }'
incomplete 'Hours { start: 14 }'
incomplete 'Hours { end: 15 }'
incomplete 'baseline.HourlyBaseline { hour: 14, unadjusted: 1000, adjusted: 2000 }'
incomplete 'Reading { hour: 14, watt_hours: 1000 }'
incomplete 'Reading { date, watt_hours: 1000 }'
incomplete 'Reading { date, hour: 14 }'
incomplete 'baseline.QuarterReading { hour: 14, minute: 15, watt_hours: 250 }'
incomplete 'baseline.QuarterReading { date, minute: 15, watt_hours: 250 }'
incomplete 'baseline.QuarterReading { date, hour: 14, watt_hours: 250 }'
incomplete 'baseline.QuarterReading { date, hour: 14, minute: 15 }'

# The same goes for a statement, each of its lines and what a line earned.
settled="$capped; var $capped_statement; var entry = bill.lines[0]
  :paid(found) = entry.outcome else panic(\"it's paid\")
  var paid = found"
misuse() { refused "$1" "$no_ban" "$settled; $2" "$season"; }

fields='bill.cap bill.lines bill.total_saving bill.total_payment bill.held_count
  entry.cap entry.event entry.price entry.outcome paid.baseline paid.hours paid.saving paid.payment'
reads=$(echo "$settled" | sed 's/var //g')
for field in $fields; do reads="$reads; _ = $field"; done
prints 'capped 1200' "$no_ban" "$reads" "$season"

for field in $fields; do misuse private-field "other = copy $field; $field = other"; done

misuse private-field 'bill.lines.push(entry)'
misuse private-field 'paid.hours[0].cap = :uncapped'
misuse private-field '_ = season.Statement { ..bill, cap: :uncapped }'
misuse private-field '_ = season.Line { ..entry, cap: :uncapped }'
misuse private-field '_ = season.Paid { ..paid, payment: 1 }'

for type in Statement Line Paid; do
  refused "unmet-trait.*$type" "$no_ban" "$capped" "$season
import json { Json }
data Saved { kept: season.$type }
Saved is Json"
done

# Only the package's own proofs may name this step.
misuse 'bases_for.*internal' '_ = season.bases_for(meter, calendar, [])'

misuse missing-field '_ = PricedEvent { event }'
misuse missing-field '_ = season.HourlyReduction { hour: 14, adjusted: 2, actual: 1, reduction: 1 }'
