#!/bin/sh
# Shows that README.md's ban covers a copy of this package that came with another one.
set -e
. test/team.sh

# Moves to a new, empty package called $1.
new_package() {
  cd "$work"
  rm -rf "$1"
  quietly stet new "$1" package empty
  cd "$1"
}

# Writes a billing package that asks for $1, from its own copy under the scope $2.
write_billing() {
  new_package billing
  add_baseline "$2"
  { echo 'pub module'; module "$1" "$2/baseline"; } > billing.stet
  quietly stet check --fix
}

# Gives every grant that the last `stet add` asked for.
grant_all() {
  sed -n 's/^`\([^`]*\)` will need `\([^`]*\)`.*/\1 \2/p' "$log" | while read -r name grant; do
    awk -v name="$name" -v grant="$grant" \
      '{ print } $1 == "package" && $2 == name { print "  " grant }' package.stet > "$work/granted"
    mv "$work/granted" package.stet
  done
}

# Moves to a new project whose program calls the package $1.
project_calling() {
  new_project tool empty
  quietly stet add "$work/$1" "vendor/$1"
  grant_all
  printf 'import vendor/%s\nfn main() { Console.print(%s.figure()) }\n' "$1" "$1" > src/main.stet
}

# With no ban, the project's program prints $1. With the ban, it's refused if the figure $2 is
# uncapped, and is otherwise unaffected.
check_ban() {
  prints "$1" src/main.stet
  ban
  case $2 in
    capped_*) prints "$1" src/main.stet ;;
    *) banned src/main.stet ;;
  esac
}

for figure in capped_statement uncapped_statement uncapped_baseline; do
  case $figure in
    capped_statement) answer=$capped_total ;;
    uncapped_statement) answer=$uncapped_total ;;
    uncapped_baseline) answer=1500 ;;
  esac

  # The copy may have the team's scope, or another.
  for scope in acme vendor; do
    write_billing $figure $scope
    project_calling billing
    check_ban "$answer" $figure
  done

  # It may come with a package that the team never added.
  new_package portal
  quietly stet add "$work/billing" vendor/billing
  grant_all
  printf 'pub module\nimport vendor/billing\npub fn figure() -> Text { billing.figure() }\n' > portal.stet
  quietly stet check --fix
  project_calling portal
  check_ban "$answer" $figure

  # It may be a folder of the team's own project.
  new_project tool empty
  mkdir libs
  cp -R deps/acme.baseline libs/baseline
  rm libs/baseline/package.stet
  printf 'folder libs/baseline restricted\n  may use baseline.uncapped\n' >> package.stet
  program src/main.stet $figure baseline
  check_ban "$answer" $figure

  # A trusted package has every right, and the ban still holds if it uses the team's copy.
  write_billing $figure acme
  project_calling billing
  sed '/^package vendor\/billing /{s/$/ trusted/;q;}' package.stet > "$work/trusted"
  mv "$work/trusted" package.stet
  check_ban "$answer" $figure
done
