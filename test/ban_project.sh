#!/bin/sh
# Shows that README.md's ban covers a team's whole project, including what's added to it later.
set -e
. test/team.sh

new_project tool empty
program src/report/main.stet uncapped_statement
prints "$uncapped_total" src/report/main.stet

new_project tool empty
ban
program src/main.stet capped_statement
prints "$capped_total" src/main.stet

quietly stet new src/report tool empty
program src/report/main.stet capped_statement
prints "$capped_total" src/report/main.stet
program src/report/main.stet uncapped_statement
banned src/report/main.stet
program src/report/main.stet uncapped_baseline
banned src/report/main.stet

library hosts/bill.stet uncapped_statement
banned hosts/bill.stet --lib python

# Wherever code is added after the ban, it can get a capped figure and never an uncapped one.
for file in src/main.stet src/billing/monthly/main.stet tools/seed/main.stet test/run.stet try.stet; do
  new_project tool empty
  ban
  program $file capped_baseline
  prints 1200 $file
  for figure in uncapped_statement uncapped_baseline; do
    program $file $figure
    banned $file
  done
done

for file in bill.stet src/bill.stet hosts/web/bill.stet; do
  new_project tool empty
  ban
  library $file capped_statement
  quietly stet build $file --lib c -o "$work/built"
  for figure in uncapped_statement uncapped_baseline; do
    library $file $figure
    for language in c python rust js; do banned $file --lib $language; done
  done
done

# The same goes whatever the project began as.
for kind in tool server daemon 'package --name bills'; do
  new_project $kind
  ban
  program tools/report/main.stet capped_statement
  prints "$capped_total" tools/report/main.stet
  program tools/report/main.stet uncapped_statement
  banned tools/report/main.stet
  library hosts/bill.stet uncapped_baseline
  banned hosts/bill.stet --lib c
done

# A new server passes its checks once its script is allowed for, as README.md says.
new_project server
ban
stet needs test/run.stet --fix > "$log" 2>&1 || grep -q 'other opt-outs' "$log"
allow 'only test/run'
quietly stet check

# A narrower block can't take a program out of the ban.
new_project tool empty
ban
printf '\nlimits src/report/main.stet\n  may read args\n' >> package.stet
program src/report/main.stet uncapped_statement
if stet build src/report/main.stet > "$log" 2>&1; then echo "two blocks shouldn't build"; exit 1; fi
grep -q 'both cover this program' "$log" || { cat "$log"; exit 1; }

# README.md's separate blocks each have the whole ban, and hold for what's in their folders.
new_project tool empty
sed '/^limits/,/may run/d' package.stet > "$work/limited"
mv "$work/limited" package.stet
for folder in src hosts; do
  passage "limits $folder" > "$work/block"
  sed "s/^limits $folder\$/limits/" "$work/block" | diff "$work/ban" -
  cat "$work/block" >> package.stet
done

library hosts/bill.stet uncapped_statement
banned hosts/bill.stet --lib c
program src/report/main.stet uncapped_statement
banned src/report/main.stet
program src/report/main.stet capped_statement
prints "$capped_total" src/report/main.stet
