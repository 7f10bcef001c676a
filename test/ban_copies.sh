#!/bin/sh
# Shows that README.md's ban covers a copy of this package that came with another one.
set -e
. test/team.sh

for figure in capped_statement uncapped_statement uncapped_baseline; do
  # The copy may come with a billing package, under another scope.
  write_billing $figure vendor
  project_calling billing
  check_ban $figure

  # It may be a folder of the team's own project.
  new_project tool empty
  mkdir libs
  cp -R deps/acme.baseline libs/baseline
  rm libs/baseline/package.stet
  printf 'folder libs/baseline restricted\n  may use baseline.uncapped\n' >> package.stet
  program src/main.stet $figure baseline
  check_ban $figure
done

# The ban refuses an unrelated opt-out until README.md's line allows it, and then still holds.
write_billing uncapped_statement vendor
project_calling billing
ban
mv src/main.stet "$work/billed.stet"
printf 'import system\nfn main() { Console.print("{system.any_path("a")}") }\n' > src/main.stet
if stet build > "$log" 2>&1; then echo "an opt-out shouldn't have built"; exit 1; fi
grep -q 'over-limits.*system.any_path' "$log" || { cat "$log"; exit 1; }

allow system.any_path
prints a src/main.stet

{ echo 'import system'; sed 's/fn main() {/& _ = system.any_path("a");/' "$work/billed.stet"; } > src/main.stet
banned src/main.stet
