#!/bin/sh
# Shows that README.md's ban covers a team's whole project, including what's added to it later.
set -e
. test/kit.sh

granted_project tool empty
program src/report/main.stet uncapped_statement
gets uncapped_statement src/report/main.stet

granted_project tool empty
ban
program src/main.stet capped_statement
gets capped_statement src/main.stet

quietly stet new src/report tool empty
program src/report/main.stet capped_statement
gets capped_statement src/report/main.stet
program src/report/main.stet uncapped_statement
banned src/report/main.stet
program src/report/main.stet uncapped_baseline
banned src/report/main.stet

library hosts/bill.stet uncapped_statement
banned hosts/bill.stet --lib python

# Wherever code is added after the ban, it can get a capped figure and never an uncapped one.
for file in src/main.stet src/billing/monthly/main.stet tools/seed/main.stet test/run.stet try.stet; do
  granted_project tool empty
  ban
  program $file capped_baseline
  gets capped_baseline $file
  for figure in uncapped_statement uncapped_baseline; do
    program $file $figure
    banned $file
  done
done

for file in bill.stet src/bill.stet hosts/web/bill.stet; do
  granted_project tool empty
  ban
  library $file capped_statement
  quietly stet build $file --lib c -o "$work/built"
  for figure in uncapped_statement uncapped_baseline; do
    library $file $figure
    for language in c python rust js; do banned $file --lib $language; done
  done
done

# The same goes whatever the project began as.
for kind in tool server daemon 'package --name bills'; do
  granted_project $kind
  ban
  program tools/report/main.stet capped_statement
  gets capped_statement tools/report/main.stet
  program tools/report/main.stet uncapped_statement
  banned tools/report/main.stet
  library hosts/bill.stet uncapped_baseline
  banned hosts/bill.stet --lib c
done

# A new server passes its checks once its script is allowed for, as README.md says.
granted_project server
ban
stet needs test/run.stet --fix > "$log" 2>&1 || grep -q 'other opt-outs' "$log"
allow 'only test/run'
quietly stet check

# A narrower block can't take a program out of the ban.
granted_project tool empty
ban
printf '\nlimits src/report/main.stet\n  may read args\n' >> package.stet
program src/report/main.stet uncapped_statement
refused 'both cover this program' src/report/main.stet

# README.md's separate blocks each have the whole ban, and hold for what's in their folders.
granted_project tool empty
edit_package sed '/^limits/,/may run/d'
for folder in src hosts; do
  passage "limits $folder" > "$work/block"
  sed "s/^limits $folder\$/limits/" "$work/block" | diff "$work/ban" -
  cat "$work/block" >> package.stet
done

library hosts/bill.stet uncapped_statement
banned hosts/bill.stet --lib c
program src/report/main.stet uncapped_statement
banned src/report/main.stet
program src/report/main.stet capped_statement
gets capped_statement src/report/main.stet
