# Notes

## Open questions about the spec
1. **Which wins when rounding half up would break the cap?** 120% of 1,004 Wh is 1,204.8 Wh, which rounds to 1,205 Wh and so is over the cap. The cap wins: a capped figure is the nearest whole watt-hour that's inside it, here 1,204 Wh. The same goes for 80%.
2. **Which hours are "the morning"?** The spec doesn't say, and programs differ, so the caller gives them with each event. They have to be over by the time that the event window starts.
3. **Which days is the event morning compared with?** "Those days" is read as the five that were averaged, and not all ten.
4. **What if those five mornings used nothing?** There's then no ratio. If the event morning used nothing too, the baseline isn't adjusted. Otherwise the capped baseline is 120%, and the uncapped one is refused.
5. **Which day wins a tie for the highest use?** The more recent one.
6. **Can a reading be negative,** as when a site exports solar power? No, since the spec's bounds of 80% and 120% assume that a baseline isn't.
7. **Is the average rounded before it's scaled?** Yes, so that a customer can work out the adjusted figure from the unadjusted one that they're shown. An average of 2,000.6 Wh and a ratio of 1.5 give 3,002 Wh uncapped. Scaling the exact average would give 3,001 Wh.
8. **What about the day that the clocks change?** Every day is taken to have 24 hours. A baseline that needs the skipped hour is refused. So is one that needs the repeated hour, unless its two readings are equal, and then they count once. The alternative is to take a time zone, and skip or add up those hours.
9. **Does a ban have to hide the morning ratio?** It's read as a ban on the function alone. A capped baseline shows its morning totals so that a customer can check it, and a program can work out the uncapped figure from those. Hiding them wouldn't stop that, since the program has the readings.
10. **Should a refusal list every problem?** It gives one, so a caller with several bad readings finds them one call at a time.

## What must always hold
1. The ten days are the most recent weekdays before the event that are neither holidays nor earlier event days.
2. The five days that are averaged are those of the ten on which I used the most over the event window.
3. Each hour's unadjusted baseline lies between the smallest and the largest reading of those five days for that hour.
4. My capped baseline is never under 80% or over 120% of my unadjusted one.
5. An uncapped figure is always marked as uncapped, and a team that bans it can't get one from this package.
6. Every figure is a whole number of watt-hours, rounded half up, unless that would break the cap.
7. I'm never settled on a reading that's missing or in doubt.
8. Cutting power during the window of an event in my calendar never lowers my baseline for any event, on that day or another, capped or uncapped. Nor does cutting it during the window of the event that's being settled, listed or not.
9. I'm never refused a baseline over a reading that it doesn't need.
10. I'm refused over my morning only when one of its hours really is in the window of an event listed for that date.

## Other rules
- An event may fall on a weekend or a holiday. Its ten days are still weekdays.
- Holidays on or after the event day have no effect, and nor do events on later days.
- There's no limit on how far back the ten days may lie.
