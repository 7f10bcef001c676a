#!/bin/sh
# Shows that a settlement team's ban on the uncapped baseline holds, and that there's no way around
# it.
set -e
. test/app.sh

ban='nobody may use acme/baseline.uncapped'
grep -qxF "    $ban" "$package/README.md" || { echo "README.md should give the line '$ban'"; exit 1; }

prints 'uncapped 2000' "$no_ban" "$uncapped"
prints 'capped 1200' "$ban" "$capped"
refused '^src/main.stet.*over-limits' "$ban" "$uncapped"
refused '^src/main.stet.*over-limits' 'nobody may use other opt-outs' "$uncapped"
refused 'missing-uses.*baseline.uncapped' "$no_ban" "$capped" \
  'fn hidden(meter: Meter, calendar: Calendar, event: Event) uses nothing {
  _ = baseline.uncapped(meter, calendar, event)
}'
refused unknown-module "$ban" "$capped; _ = adjustment.adjust_without_cap(1000, result.mornings)" \
  'import acme/baseline/src/adjustment'
