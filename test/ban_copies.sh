#!/bin/sh
# Shows that README.md's ban covers a copy of this package that came with another one.
set -e
. test/kit.sh

for figure in capped_statement uncapped_statement uncapped_baseline; do
  # The copy may come with a billing package, under another scope.
  write_billing vendor $figure
  project_calling billing $figure
  check_ban $figure

  # It may be a folder of the team's own project.
  granted_project tool empty
  mkdir libs
  cp -R deps/acme.baseline libs/baseline
  rm libs/baseline/package.stet
  echo 'folder libs/baseline restricted' >> package.stet
  grant
  program src/main.stet $figure baseline
  check_ban $figure
done

# A module that offers both figures is refused whole, even if it's only asked for the capped one.
write_billing vendor capped_statement uncapped_baseline
project_calling billing capped_statement
gets capped_statement src/main.stet
ban
banned src/main.stet

# The ban refuses an unrelated opt-out until README.md's line allows it, and then still holds.
write_billing vendor uncapped_statement
project_calling billing uncapped_statement
ban
mv src/main.stet "$work/billed.stet"
printf 'import system\nfn main() { Console.print("{system.any_path("a")}") }\n' > src/main.stet
refused 'over-limits.*system.any_path' src/main.stet

allow system.any_path
prints a src/main.stet

{ echo 'import system'; sed 's/fn main() {/& _ = system.any_path("a");/' "$work/billed.stet"; } > src/main.stet
banned src/main.stet
