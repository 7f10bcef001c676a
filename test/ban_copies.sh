#!/bin/sh
# Shows that README.md's ban covers a copy of this package that came with another one.
set -e
. test/team.sh

# Moves to a new, empty package called $1.
new_package() {
  cd "$work"
  rm -rf "$1"
  quietly stet new "$1" package empty
  cd "$1"
}

# Writes a billing package that asks for $1, from its own copy under the scope $2.
write_billing() {
  new_package billing
  add_baseline "$2"
  { echo 'pub module'; module "$1" "$2/baseline"; } > billing.stet
  quietly stet check --fix
}

# Gives every grant that the last `stet add` asked for.
grant_all() {
  sed -n 's/^`\([^`]*\)` will need `\([^`]*\)`.*/\1 \2/p' "$log" | while read -r name grant; do
    awk -v name="$name" -v grant="$grant" \
      '{ print } $1 == "package" && $2 == name { print "  " grant }' package.stet > "$work/granted"
    mv "$work/granted" package.stet
  done
}

# Moves to a new project whose program calls the package $1.
project_calling() {
  new_project tool empty
  quietly stet add "$work/$1" "vendor/$1"
  grant_all
  printf 'import vendor/%s\nfn main() { Console.print(%s.figure()) }\n' "$1" "$1" > src/main.stet
}

# With no ban, the project's program prints $1. With the ban, it's refused if the figure $2 is
# uncapped, and is otherwise unaffected.
check_ban() {
  prints "$1" src/main.stet
  ban
  case $2 in
    capped_*) prints "$1" src/main.stet ;;
    *) banned src/main.stet ;;
  esac
}

for figure in capped_statement uncapped_statement uncapped_baseline; do
  case $figure in
    capped_statement) answer=$capped_total ;;
    uncapped_statement) answer=$uncapped_total ;;
    uncapped_baseline) answer=1500 ;;
  esac

  # The copy may have the team's scope, or another.
  for scope in acme vendor; do
    write_billing $figure $scope
    project_calling billing
    check_ban "$answer" $figure
  done

  # It may be used by a package that the team never added. `--fix` lists what the portal reaches,
  # and drops the imports that it doesn't need for that.
  new_package portal
  add_baseline vendor
  quietly stet add "$work/billing" vendor/billing
  grant_all
  cat > portal.stet <<'PORTAL'
pub module
import vendor/baseline
import vendor/baseline/uncapped_season
import vendor/billing
pub fn figure() -> Text { billing.figure() }
PORTAL
  quietly stet check --fix
  project_calling portal
  check_ban "$answer" $figure

  # It may be a folder of the team's own project.
  new_project tool empty
  mkdir libs
  cp -R deps/acme.baseline libs/baseline
  rm libs/baseline/package.stet
  printf 'folder libs/baseline restricted\n  may use baseline.uncapped\n' >> package.stet
  program src/main.stet $figure baseline
  check_ban "$answer" $figure

  # A trusted package has every right, and the ban still holds if it uses the team's copy.
  write_billing $figure acme
  project_calling billing
  sed '/^package vendor\/billing /{s/$/ trusted/;q;}' package.stet > "$work/trusted"
  mv "$work/trusted" package.stet
  check_ban "$answer" $figure
done

# The ban refuses an unrelated opt-out until README.md's line allows it, and then still holds.
write_billing uncapped_statement vendor
project_calling billing
ban
mv src/main.stet "$work/billed.stet"
printf 'import system\nfn main() { Console.print("{system.any_path("a")}") }\n' > src/main.stet
if stet build > "$log" 2>&1; then echo "an opt-out shouldn't have built"; exit 1; fi
grep -q 'over-limits.*system.any_path' "$log" || { cat "$log"; exit 1; }

passage 'may use system.any_path' > "$work/allow"
awk -v line="$(cat "$work/allow")" '{ print } /^limits/ { print "  " line }' package.stet > "$work/allowed"
mv "$work/allowed" package.stet
prints a src/main.stet

{ echo 'import system'; sed 's/fn main() {/& _ = system.any_path("a");/' "$work/billed.stet"; } > src/main.stet
banned src/main.stet
