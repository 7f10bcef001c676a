#!/bin/sh
# Shows that one line bans the uncapped baseline from the program whose block has it, and that the
# package offers no way around it. Teams rely on this line by itself, so it has to go on working.
set -e
. test/app.sh

ban='nobody may use acme/baseline.uncapped'
grep -qxF "      $ban" "$package/README.md" || { echo "README.md should give '$ban'"; exit 1; }

prints 'uncapped 2000' "$no_ban" "$uncapped"
prints 'capped 1200' "$ban" "$capped"
refused '^src/main.stet.*over-limits' "$ban" "$uncapped"
refused '^src/main.stet.*over-limits' 'nobody may use other opt-outs' "$uncapped"
refused 'missing-uses.*baseline.uncapped' "$no_ban" "$capped" \
  'fn hidden(meter: Meter, calendar: Calendar, event: Event) uses nothing {
  _ = baseline.uncapped(meter, calendar, event)
}'
refused unknown-module "$ban" "$capped; _ = adjustment.adjust_without_cap(1000, result.mornings)" \
  'import acme/baseline/src/adjustment'

# The same line decides for a statement, and lets a capped one through.
prints 'Total capped: 200 Wh, 10 c, 0 held
capped 1200' "$ban" "$capped; $capped_statement; $print_totals" "$season"
prints 'Total capped: 200 Wh, 10 c, 0 held
capped 1200' 'nobody may use other opt-outs' "$capped; $capped_statement; $print_totals" "$season"
refused unknown-module "$ban" \
  "$capped; _ = statement.settle(meter, calendar, [], :uncapped, baseline.capped)" \
  'import acme/baseline/src/statement'

# An uncapped statement needs a grant, and a grant doesn't lift the ban.
refused package-not-granted "$no_ban" "$capped; $uncapped_statement" "$both_seasons"
refused package-not-granted "$ban" "$capped; $uncapped_statement" "$both_seasons"
grant='may use baseline.uncapped'
grep -qxF "    $grant" "$package/README.md" || { echo "README.md should give '$grant'"; exit 1; }
echo "  $grant" >> without-limits
prints 'Total uncapped: 1000 Wh, 50 c, 0 held
capped 1200' "$no_ban" "$capped; $uncapped_statement; $print_totals" "$both_seasons"
refused 'over-limits.*acme/baseline.uncapped' "$ban" "$capped; $uncapped_statement" "$both_seasons"
refused 'over-limits.*uncapped_season.settle' 'nobody may use other opt-outs' \
  "$capped; $uncapped_statement" "$both_seasons"
