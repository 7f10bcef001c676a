# Notes

## Open questions about the spec
- **Are these exceptions to rules 5 and 16 acceptable?** Stet's limits can't see an unchanged copy that's pasted in as source files, or one with an unknown scope that's used by `trusted` code. And they refuse the whole of another package's module if it offers both figures, even for a capped call. README.md gives all three as limits.

## What must always hold
1. The ten days are the most recent weekdays before the event that are neither holidays nor earlier event days.
2. The five days that are averaged are those of the ten on which I used the most over the event window.
3. Each hour's unadjusted baseline lies between the smallest and the largest reading of those five days for that hour.
4. My capped baseline is never under 80% or over 120% of my unadjusted one.
5. An uncapped figure or payment is always marked as uncapped. If I ban it as README.md says, nothing in my project builds that gets one from this package or an unchanged copy of it, whatever I've granted. README.md lists what no ban reaches.
6. Every figure is a whole number of watt-hours, rounded half up, unless that would break the cap.
7. I'm never settled on a reading that's missing or in doubt.
8. Cutting power during the window of an event in my calendar never lowers my baseline for any event, on that day or another, capped or uncapped. Nor does cutting it during the window of the event that's being settled, listed or not.
9. I'm never refused a baseline over a reading that it doesn't need.
10. I'm refused over my morning only when one of its hours really is in the window of an event listed for that date.
11. No hour is paid twice in a statement, and its totals are exactly the sums of its paid lines.
12. Using less during the window of one of my season's events never lowers my payment for that event or any other, capped or uncapped.
13. Every figure in my statement is exact, but for each payment, which is rounded half up once. If one doesn't fit, the whole statement is refused.
14. I get the same baselines and payments from a quarter-hour meter as from an hourly meter that recorded the same use, if their gaps and conflicts are in the same hours.
15. The order of my readings never changes an answer.
16. The ban never stops a program from getting capped baselines and statements.
17. If I read hourly data as README.md says, data that has minutes is refused, and never settled.

## Other rules
- An event may fall on a weekend or a holiday. Its ten days are still weekdays.
- Holidays on or after the event day have no effect, and nor do events on later days.
- There's no limit on how far back the ten days may lie.
- If rounding half up would break the cap, the cap wins. 120% of 1,004 Wh gives 1,204 Wh, and the same goes for 80%.
- The caller gives the morning's hours with each event, and they have to be over by the time that its window starts.
- The event morning is compared with the five days that were averaged, and not all ten.
- If neither those five mornings nor the event morning used anything, the baseline isn't adjusted. If only the event morning used power, the capped baseline is 120%, and the uncapped one is refused.
- A tie for the highest use goes to the more recent day.
- A reading can't be negative, even if a site exports power.
- The average is rounded before it's scaled. An average of 2,000.6 Wh and a ratio of 1.5 give 3,002 Wh uncapped.
- Every day has 24 hours, even when the clocks change. A baseline that needs the skipped hour is refused. So is one that needs the repeated hour, unless its two readings are equal, and then they count once. With quarter-hour readings, the two for each quarter have to be equal, and equal totals aren't enough.
- An hour that has only one, two or three of its quarters is missing.
- An hour that has one quarter in conflict and another missing is reported as in conflict.
- By itself, `nobody may use acme/baseline.uncapped` covers that copy's `uncapped` and its uncapped statement, in the programs that its block covers. A capped baseline still shows its morning totals.
- The demo refuses a column that's empty or has no name, like any other that it doesn't know. If there are several, it names the first.
- A refusal gives one problem, even if there are several.
- An uncapped baseline that's too large only holds its own line. A saving that's too large refuses the statement, even at a price of zero.
- Using less can make a statement too large. It's then refused, and never paid at a lower figure.
- A season's event may share an hour with one that's only in the calendar, and is still paid for it.
- A window that ends at midnight prints as ending at 24:00.
