# Reviews

## 2027-01-07, at 47fe04e
**No bug found.**

### What I tried
All of it was from a separate program that adds the package, as a user's would.
- 6,000 generated seasons, against an independent model in exact fractions. Every baseline, statement and problem agreed, capped and uncapped. They had hourly and quarter-hour readings, shuffled and repeated, with gaps, conflicts, many ties, idle mornings, the largest readings and prices, leap days, and years from 1 to 9999.
- Bad or absent fields in JSON and CSV, such as minute 60, hour 24, 30 February, 1.5 Wh, a blank reading, a negative price and a calendar with no holidays field. Each was refused.
- Getting past the ban by a renamed import, a stored function, a constant, a private module and `bases_for`, and forging a baseline or a meter by decoding one. None of those builds.
- Ten years of the largest quarter-hour readings, with an event on nearly every day: about 1 s. A season of 20,000 events takes about 9 s a statement, in line with README.md.
- Each gap that README.md and NOTES.md name.

### For the owner to decide
These are all as README.md or NOTES.md says, but could hurt someone. Unless one says otherwise, the site uses 1,000 Wh an hour through July 2026, and the event is on 22 July, with a morning of 10:00 to 13:00, a window of 14:00 to 16:00 and a price of 50.

1. **One lost quarter holds every event that needs its hour.** This is the open question in NOTES.md. Leave out the reading for 8 July at 14:30, with events on 22, 23 and 24 July. All three are held with "there's no reading for 2026-07-08 at 14:00", though the 14:00 reading was given. The ticket's words would make that hour 750 Wh and settle all three. Holding looks safer, since a lost quarter in an event's own window would otherwise be paid as a saving.
2. **An hour can be paid twice, across two statements.** The site uses nothing from 14:00 to 17:00. Settle 14:00 to 16:00 with 15:00 to 17:00 in the calendar, and then the other way round. Each pays 100 c with no warning, so 3,000 Wh saved is paid as 4,000 Wh. In one season, the two are refused.
3. **A weekend event can pay a site that cut nothing.** The site uses 100 Wh an hour at weekends, and does so as usual through an event on Saturday 25 July. Its ten days are weekdays, so the capped statement pays 70 c for 1,400 Wh. The uncapped one pays nothing.
4. **An event that's missing from the calendar underpays the next.** The site cuts to 100 Wh from 10:00 to 12:00 for an unlisted event. A later one that day, with a morning of 11:00 to 14:00, gets a baseline of 800 Wh capped and 700 Wh uncapped, in place of 1,000 Wh, with no warning.
5. **When the clocks go back, the two kinds of meter can differ,** against the plain words of rule 14. Give hour 14 twice, as 100, 100, 100 and 100 Wh, and as 90, 110, 100 and 100 Wh. The quarter-hour meter's line is held, while an hourly meter that's given 400 Wh twice is paid 30 c. Clocks change at night, so few events will need that hour.
6. **An event can't start at midnight, or run past it,** since its morning has to be earlier on the same date. So the part of a late event that's after 24:00 can't be settled.
7. **The ban doesn't hide the uncapped figure.** Under the ban, `unadjusted * 5 * mornings.event_day / mornings.chosen_days` on a capped baseline builds, and gives it but for rounding, with no mark.

### Also noticed
A comment at the top of proved.stet says that users can't import it, but `import acme/baseline/proved` builds. It has only proofs, and the ban refuses that import, so I saw no harm.

## 2027-01-07, second review, at acbdedd
**Two bugs, both in how far the ban reaches.** I found no wrong figure.

### Bugs
Both use the same site. It uses 1,000 Wh an hour through July 2026, but on 22 July it uses 1,500 Wh in each hour of the morning, 10:00 to 13:00, and 700 Wh in each hour of the window, 14:00 to 16:00. The price is 50, and the capped payment is 50 c.

1. **A team's second program gets an uncapped payment, despite the ban.**
   - Input: add the package as acme/baseline, with README.md's grant. Add README.md's ban to the `limits` block, which `stet new` writes as `limits src/main.stet`. Then call `uncapped_season.settle` from src/report/main.stet, in the same project.
   - Right answer: it doesn't build. README.md says that once the line is added, "a program that calls it won't build". Rule 5 in NOTES.md says that a team that bans the uncapped baseline can't get one from this package.
   - What happened: `stet release` passed, and out/report printed "Total uncapped: 1600 Wh, 80 c, 0 held". A call of `baseline.uncapped` there builds too, and needs no grant. So does a Python library that's built from that project.
   - For comparison: `nobody may use other opt-outs` in that block lets the second program through as well. In a `limits` block that names no file, README.md's ban stops both the program and the library.
2. **A banned program gets an uncapped payment through a package that brings its own copy of this one.**
   - Input: a package, vendor/billing, adds this one as vendor/baseline, since README.md says that the scope is free to choose. Its one function returns the text of `uncapped_season.settle`. The team's program adds acme/baseline and vendor/billing, has README.md's ban, pastes in the grants that `stet add` asks for, and calls that function.
   - Right answer: it doesn't build, by rule 5, and since README.md says that "the grant doesn't lift a ban". The two copies have the same hash.
   - What happened: `stet release` passed, and the program printed "Total uncapped: 1600 Wh, 80 c, 0 held". The grants do name `uncapped`, but nothing says that the ban misses them.
   - For comparison: it still builds if the `limits` block names no file. It's refused if vendor/billing calls its copy acme/baseline, or under `nobody may use other opt-outs`.

### What else I tried
All of it was from separate projects that add the package, and none of it found a fault.
- The ban under the wrong scope, which is reported and not ignored, and under `stet run`, `stet check`, `stet prove` and a development build.
- Changing a baseline, a statement or a line in place, by `edit` loops, patterns, `replace`, `take` and list methods. Breaking an `Event` or a `Reading` after it's built, by assigning, swapping or updating its fields. Each was refused, or stopped at that line.
- Saving a calendar, events, quarter-hour readings and hourly rows as JSON and as bytes, at their largest values. Of all one-byte changes to those bytes, 6,739 still decoded, and none broke a type's rule or caused a panic.
- 1,500 generated seasons, with the years 0 and 9999 and figures that are too large, in an optimized and a development build. Their statements were the same. I didn't run a JavaScript build.
- A utility's load: 2,000 customers, each with a year of quarter-hours and 33 events, took 1.7 s. A million repeats in the calendar or the season took under 1 s, and a holiday on every day since the year 0 took 1.4 s.
- `stet release` of the package, and of programs that use it.

### For the owner to decide
These follow the rules as they're written, but could hurt someone. The site and the event are those of the first review's list, whose numbers these carry on.

8. **Quarter-hour data that's read as hourly can be paid a quarter of what's due.** Decode a CSV with the columns date, hour, minute and watt_hours as the demo does, or the same JSON as `Reading`s. The minute is skipped, and an hour's four equal readings count once. A site that reads 250 Wh a quarter, and nothing in the window, is paid 25 c in place of 100 c, with no warning. It takes a flat load, as with estimated readings, since unequal quarters are in conflict.
9. **One watt-hour on an idle morning earns the whole 20%.** The site uses nothing before 13:00 on any day, and doesn't cut its use for the event. It's paid nothing. With 1 Wh at 10:00 on the event day, the capped statement pays it 20 c for 400 Wh.
10. **A window that's split in two can pay a site that cut nothing,** since each half picks its own five days. The site uses 2,000 Wh in hour 14 and none in hour 15 on even dates, and the reverse on odd ones. On 22 July it uses 1,000 Wh in each. One event from 14:00 to 16:00 pays nothing, but 14:00 to 15:00 and 15:00 to 16:00 pay 50 c each. A team has to split a window like this if its price changes partway.
11. **A site that shuts down early is paid nothing uncapped.** It uses nothing from 10:00 to 16:00 on the event day. The capped statement pays 80 c, and the uncapped one 0 c. README.md only warns that an uncapped baseline can be raised.
