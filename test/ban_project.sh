#!/bin/sh
# Shows that README.md's ban covers a team's whole project, including what's added to it later.
set -e
. test/team.sh

new_project tool empty
program src/report/main.stet uncapped_statement
prints "$uncapped_total" src/report/main.stet

new_project tool empty
ban
program src/main.stet capped_statement
prints "$capped_total" src/main.stet

quietly stet new src/report tool empty
program src/report/main.stet capped_statement
prints "$capped_total" src/report/main.stet
program src/report/main.stet uncapped_statement
banned src/report/main.stet
program src/report/main.stet uncapped_baseline
banned src/report/main.stet

library hosts/bill.stet uncapped_statement
banned hosts/bill.stet --lib python
