# Notes

## What must always hold
1. The ten days are the most recent weekdays before the event that are neither holidays nor earlier event days, however far back they lie. Holidays on or after the event day have no effect on them.
2. The five days that are averaged are those of the ten on which I used the most over the event window. A tie goes to the more recent day.
3. Each hour's unadjusted baseline lies between the smallest and the largest reading of those five days for that hour.
4. My capped baseline is never under 80% or over 120% of my unadjusted one.
5. An uncapped figure or payment is always marked as uncapped. If I ban it as README.md says, nothing in my project builds that gets one from this package or an unchanged copy of it, whatever I've granted. The exceptions are code outside the paths of separate `limits` blocks, and those in README.md's "What no ban reaches", such as a copy that's pasted in as source files, or one under another scope that's used by `trusted` code.
6. Every figure of a baseline is a whole number of watt-hours, rounded half up. The average is rounded before it's scaled, so 2,000.6 Wh and a ratio of 1.5 give 3,002 Wh uncapped. If rounding half up would break the cap, the cap wins, so 120% of 1,004 Wh gives 1,204 Wh, and the same goes for 80%.
7. I'm never settled on a reading that's missing or in doubt.
8. Cutting power during the window of an event in my calendar never lowers my baseline for any event, on that day or another, capped or uncapped. Nor does cutting it during the window of the event that's being settled, listed or not.
9. I'm never refused a baseline over a reading that it doesn't need.
10. I'm refused over my morning only when one of its hours really is in the window of an event listed for that date.
11. No hour is paid twice in a statement, and its totals are exactly the sums of its paid lines.
12. Using less during the window of one of my season's events never lowers my payment for that event or any other, capped or uncapped. If it makes my statement too large, that's refused, and never paid at a lower figure.
13. Every figure in my statement is exact, but for each payment, which is rounded half up once. If one doesn't fit, the whole statement is refused, even for a saving at a price of zero. An uncapped baseline that doesn't fit only holds its own line.
14. I get the same baselines and payments from a quarter-hour meter as from an hourly meter that recorded the same use, if their gaps and conflicts are in the same hours.
15. The order of my readings never changes an answer.
16. The ban never stops a program from getting capped baselines and statements, unless it has an unrelated opt-out that I haven't allowed, or imports a module that also gets an uncapped figure. So if another package offers both figures from one module, that whole module is refused.
17. If I read hourly data as README.md says, data that has minutes is refused, and never settled.

## Other rules
- Every day has 24 hours, even when the clocks change. A baseline that needs the skipped hour is refused. So is one that needs the repeated hour, unless its two readings are equal, and then they count once.
- The demo refuses a column that's empty or has no name, like any other that it doesn't know. If there are several, it names the first.
- A refusal gives one problem, even if there are several.
- A season's event may share an hour with one that's only in the calendar, and is still paid for it.
- A window that ends at midnight prints as ending at 24:00.
