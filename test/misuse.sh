#!/bin/sh
# Shows that another program can't change or forge a baseline, and can't leave out an input.
set -e
. test/app.sh

# Each field can be read, so it's only the write that's refused.
fields='cap event eligible_days chosen_days mornings hours'
reads=$capped
for field in $fields; do reads="$reads; _ = result.$field"; done
prints 'capped 1200' "$no_ban" "$reads"

for field in $fields; do
  refused private-field "$no_ban" \
    "var $uncapped; result.$field = baseline.capped(meter, calendar, event).$field"
done

refused private-field "$no_ban" "var $uncapped; result.cap = :capped"
refused private-field "$no_ban" "var $uncapped; result.hours[0].cap = :capped"
refused private-field "$no_ban" "var $capped; result.hours[0].adjusted = 2000"
refused private-field "$no_ban" "$uncapped; _ = baseline.Baseline { ..result, cap: :capped }"

# If a baseline could be decoded, a caller could read one back with its marks changed.
refused 'unmet-trait.*Baseline' "$no_ban" "$capped" 'import json { Json }
data Saved { result: baseline.Baseline }
Saved is Json'

# With a meter's entries in reach, a caller could clear a conflict.
refused private-field "$no_ban" "$capped; _ = meter.entries.size"

# A default for any of these would change what's paid to a caller who forgot it.
incomplete() { refused missing-field "$no_ban" "$capped; _ = $1"; }

incomplete 'Calendar { holidays: Set() }'
incomplete 'Calendar { past_events: [] }'
incomplete 'baseline.PastEvent { date }'
incomplete 'baseline.PastEvent { window: event.window }'
incomplete 'Event { morning: event.morning, window: event.window }'
incomplete 'Event { date, window: event.window }'
incomplete 'Event { date, morning: event.morning }'
incomplete 'Hours { start: 14 }'
incomplete 'Hours { end: 15 }'
incomplete 'baseline.HourlyBaseline { hour: 14, unadjusted: 1000, adjusted: 2000 }'
incomplete 'Reading { hour: 14, watt_hours: 1000 }'
incomplete 'Reading { date, watt_hours: 1000 }'
incomplete 'Reading { date, hour: 14 }'
