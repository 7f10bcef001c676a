#!/bin/sh
# Tries README.md's ban on the arrangements of packages that test/ban_copies.sh leaves out. Run it
# from the project's top. It's slow because `stet add` proves the package again in each arrangement.
set -e
. test/kit.sh

for figure in capped_statement uncapped_statement uncapped_baseline; do
  # A billing package may use the team's own copy.
  write_billing acme $figure
  project_calling billing $figure
  check_ban $figure

  # The ban still holds then if that package is trusted, and so has every right.
  project_calling billing $figure
  edit_package sed '/^package vendor\/billing /{s/$/ trusted/;q;}'
  check_ban $figure

  # A copy may be used by a package that the team never added. `--fix` lists what the portal
  # reaches, and drops the imports that it doesn't need for that.
  write_billing vendor $figure
  start portal package empty
  add_baseline vendor
  grant
  add_vendor billing
  cat > portal.stet <<PORTAL
pub module
import vendor/baseline
import vendor/baseline/uncapped_season
import vendor/billing
pub fn $figure() -> Text { billing.$figure() }
PORTAL
  quietly stet check --fix
  project_calling portal $figure
  check_ban $figure
done
