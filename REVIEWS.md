# Reviews

## 2027-01-07, at 47fe04e
**No bug found.**

### What I tried
All of it was from a separate program that adds the package, as a user's would.
- 6,000 generated seasons, against an independent model in exact fractions. Every baseline, statement and problem agreed, capped and uncapped. They had hourly and quarter-hour readings, shuffled and repeated, with gaps, conflicts, many ties, idle mornings, the largest readings and prices, leap days, and years from 1 to 9999.
- Bad or absent fields in JSON and CSV, such as minute 60, hour 24, 30 February, 1.5 Wh, a blank reading, a negative price and a calendar with no holidays field. Each was refused.
- Getting past the ban by a renamed import, a stored function, a constant, a private module and `bases_for`, and forging a baseline or a meter by decoding one. None of those builds.
- Ten years of the largest quarter-hour readings, with an event on nearly every day: about 1 s. A season of 20,000 events takes about 9 s a statement, in line with README.md.
- Each gap that README.md and NOTES.md name.

### For the owner to decide
These are all as README.md or NOTES.md says, but could hurt someone. Unless one says otherwise, the site uses 1,000 Wh an hour through July 2026, and the event is on 22 July, with a morning of 10:00 to 13:00, a window of 14:00 to 16:00 and a price of 50.

1. **One lost quarter holds every event that needs its hour.** This is the open question in NOTES.md. Leave out the reading for 8 July at 14:30, with events on 22, 23 and 24 July. All three are held with "there's no reading for 2026-07-08 at 14:00", though the 14:00 reading was given. The ticket's words would make that hour 750 Wh and settle all three. Holding looks safer, since a lost quarter in an event's own window would otherwise be paid as a saving.
2. **An hour can be paid twice, across two statements.** The site uses nothing from 14:00 to 17:00. Settle 14:00 to 16:00 with 15:00 to 17:00 in the calendar, and then the other way round. Each pays 100 c with no warning, so 3,000 Wh saved is paid as 4,000 Wh. In one season, the two are refused.
3. **A weekend event can pay a site that cut nothing.** The site uses 100 Wh an hour at weekends, and does so as usual through an event on Saturday 25 July. Its ten days are weekdays, so the capped statement pays 70 c for 1,400 Wh. The uncapped one pays nothing.
4. **An event that's missing from the calendar underpays the next.** The site cuts to 100 Wh from 10:00 to 12:00 for an unlisted event. A later one that day, with a morning of 11:00 to 14:00, gets a baseline of 800 Wh capped and 700 Wh uncapped, in place of 1,000 Wh, with no warning.
5. **When the clocks go back, the two kinds of meter can differ,** against the plain words of rule 14. Give hour 14 twice, as 100, 100, 100 and 100 Wh, and as 90, 110, 100 and 100 Wh. The quarter-hour meter's line is held, while an hourly meter that's given 400 Wh twice is paid 30 c. Clocks change at night, so few events will need that hour.
6. **An event can't start at midnight, or run past it,** since its morning has to be earlier on the same date. So the part of a late event that's after 24:00 can't be settled.
7. **The ban doesn't hide the uncapped figure.** Under the ban, `unadjusted * 5 * mornings.event_day / mornings.chosen_days` on a capped baseline builds, and gives it but for rounding, with no mark.

### Also noticed
A comment at the top of proved.stet says that users can't import it, but `import acme/baseline/proved` builds. It has only proofs, and the ban refuses that import, so I saw no harm.
