#!/bin/sh
# Shows that README.md's ban covers a copy of this package that came with another one.
set -e
. test/team.sh

# Moves to a new, empty package called $1.
new_package() {
  cd "$work"
  rm -rf "$1"
  quietly stet new "$1" package empty
  cd "$1"
}

# Writes a billing package that asks for $1, from its own copy under the scope $2.
write_billing() {
  new_package billing
  add_baseline "$2"
  { echo 'pub module'; module "$1" "$2/baseline"; } > billing.stet
  quietly stet check --fix
}

# Moves to a new project whose program calls the package $1, with every grant that it asks for.
project_calling() {
  new_project tool empty
  quietly stet add "$work/$1" "vendor/$1"
  sed -n 's/^`\([^`]*\)` will need `\([^`]*\)`.*/\1 \2/p' "$log" | while read -r name grant; do
    awk -v name="$name" -v grant="$grant" '{ print } $1 == "package" && $2 == name { print "  " grant }' \
      package.stet > "$work/granted"
    mv "$work/granted" package.stet
  done

  printf 'import vendor/%s\nfn main() { Console.print(%s.figure()) }\n' "$1" "$1" > src/main.stet
}

write_billing capped_statement vendor
project_calling billing
ban
prints "$capped_total" src/main.stet

write_billing uncapped_statement vendor
project_calling billing
prints "$uncapped_total" src/main.stet
ban
banned src/main.stet

write_billing uncapped_baseline vendor
project_calling billing
prints 1500 src/main.stet
ban
banned src/main.stet
