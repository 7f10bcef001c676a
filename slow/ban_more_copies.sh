#!/bin/sh
# Tries README.md's ban on the arrangements of packages that test/ban_copies.sh leaves out. Run it
# from the project's top. It's slow because `stet add` proves the package again in each arrangement.
set -e
. test/team.sh

for figure in capped_statement uncapped_statement uncapped_baseline; do
  # A billing package may use the team's own copy.
  write_billing $figure acme
  project_calling billing
  check_ban $figure

  # The ban still holds then if that package is trusted, and so has every right.
  project_calling billing
  sed '/^package vendor\/billing /{s/$/ trusted/;q;}' package.stet > "$work/trusted"
  mv "$work/trusted" package.stet
  check_ban $figure

  # A copy may be used by a package that the team never added. `--fix` lists what the portal
  # reaches, and drops the imports that it doesn't need for that.
  write_billing $figure vendor
  new_package portal
  add_baseline vendor
  quietly stet add "$work/billing" vendor/billing
  grant_all
  cat > portal.stet <<'PORTAL'
pub module
import vendor/baseline
import vendor/baseline/uncapped_season
import vendor/billing
pub fn figure() -> Text { billing.figure() }
PORTAL
  quietly stet check --fix
  project_calling portal
  check_ban $figure
done
