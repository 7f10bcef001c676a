# baseline
This Stet package is for teams who write settlement software for a utility that pays businesses to cut power during peak events. You give it a customer's meter readings and the season's events. It works out each event's *baseline*, which is what the customer would have used anyway, and returns a statement of what they saved and are paid.

## Settling a season
Make a program, and add the package to it under a scope of your choice:

    stet new billing tool empty
    cd billing
    stet add PATH/TO/THIS/FOLDER acme/baseline

Save this as src/main.stet, and run it with `stet run`.

```stet
import acme/baseline { Calendar, Event, Hours, Meter, Reading }
import acme/baseline/season { PricedEvent }
import time { Date }

fn july(day: Int) -> Date { Date.of(2026, 7, day) else panic("July has that day") }

fn afternoon_event(day: Int, price: season.Price) -> PricedEvent {
  morning = Hours { start: 10, end: 11 }
  window = Hours { start: 14, end: 15 }
  PricedEvent { event: Event { date: july(day), morning, window }, price }
}

fn main() {
  // The site cuts its use to 1,500 Wh on the 22nd. Its readings for the 23rd haven't come in.
  var readings = List<Reading>()
  for date in july(1).through(july(22)) {
    readings.push(Reading { date, hour: 10, watt_hours: 1000 })
    readings.push(Reading { date, hour: 14, watt_hours: if date.day == 22 { 1500 } else { 2000 } })
  }

  calendar = Calendar { holidays: Set.of([july(20)]), past_events: [] }
  events = [afternoon_event(23, price: 60), afternoon_event(22, price: 50)]
  statement = season.settle(Meter.of(readings), calendar, events)

  // This prints "2026-07-22 14:00-15:00 capped: 500 Wh at 50 c/kWh, 25 c".
  // This prints "2026-07-23 14:00-15:00 capped: held, there's no reading for 2026-07-23 at 10:00".
  // This prints "Total capped: 500 Wh, 25 c, 1 held".
  Console.print("{statement}")

  for line in statement.lines {
    :paid(paid) = line.outcome else continue
    for row in paid.hours {
      // This prints "14:00 capped 2000 Wh, used 1500 Wh".
      Console.print("{row.hour}:00 {row.cap} {row.adjusted} Wh, used {row.actual} Wh")
    }
  }
}
```

Each event has a *window*, in which the customer is asked to cut power, an earlier *morning*, and a price in cents per kilowatt-hour. It's settled in five steps:

1. The package takes the ten most recent weekdays before the event that are neither holidays nor event days.
2. It chooses the five with the highest use over the window, and averages them for each hour. That's the unadjusted baseline.
3. It scales that by the event morning's use over the average of the five chosen mornings. This adjustment is *capped*, so the result stays between 80% and 120% of the unadjusted figure.
4. It takes each hour's actual use from its baseline. The saving is the sum of those reductions, or zero if that's negative.
5. It multiplies the saving by the price, and rounds half up to a whole cent.

NOTES.md says how ties, the rounding of a baseline and clock changes are settled.

## What you pass in
Dates and hours are the customer's local ones. Hour 14 runs from 14:00 to 15:00, and `Hours` doesn't include its `end`. Building a value that breaks one of these rules panics, so test outside data first, as with `WattHours.of(n)`, or decode it into these types.

| Type | Its rule |
|-|-|
| `Hour` | It's from 0 to 23. |
| `Hours` | It has at least one hour, and ends by midnight. |
| `Event` | Its morning ends by the time that its window starts. Its date may be a weekend or a holiday. |
| `Price` | It's a whole number, and may be zero but not negative. |
| `WattHours` | It's a whole number from 0, even if a site exports power, to about 7.6 × 10^16. That's the most for which five days' total fits in an Int. |
| `QuarterWattHours` | It's a whole number from 0 to 19,215,358,410,114,116. |
| `Minute` | It's 0, 15, 30 or 45. |

Readings and events may be in any order, and one that's given twice, alike in every way, counts once. A meter serves any number of events, and is made from hourly readings or quarter-hour ones, but never both.

The calendar lists the holidays, and other events with their dates and windows. A date may have several events, and an earlier day that has any is skipped whole. The season's own events count as listed, even if they can't be settled, and one that's only in the calendar gets no line in the statement. You can keep one calendar for the whole season, since it makes no difference if you list the event that's being settled, or one that starts later.

### Reading hourly data
**Refuse hourly data that has any column or field besides the date, the hour and the watt-hours.** `csv.decode` and `json.decode` skip the ones that they don't know, and once the minute is dropped, the package can't tell quarters from repeats. Four quarters of 250 Wh then become an hour of 250 Wh, and are paid a quarter of what's due with no warning. So check a CSV's header first, and read JSON with `json.decode_strict`:

```stet
import acme/baseline { Hour, Reading, WattHours }
import csv
import json { Json }
import time { Date }

data Row { date: Date, hour: Hour, watt_hours: WattHours }
Row is csv.Csv
Row is Json

fn read_hourly(text: Str) -> List<Reading> {
  var header = csv.reader(text, ',')
  known = csv.column_names<Row>()
  if header.next() and header.row.first_where(name => not known.has(name)) is some(column) {
    fail csv.RecordError { column, line: header.line, message: "isn't a column of hourly data" }
  }

  rows = csv.decode<Row>(text, ',')
  rows.map(row => Reading { date: row.date, hour: row.hour, watt_hours: row.watt_hours })
}

fn read_hourly_json(text: Str) -> Reading {
  row = json.decode_strict<Row>(text)
  Reading { date: row.date, hour: row.hour, watt_hours: row.watt_hours }
}

fn main() {
  // This prints "minute: isn't a column of hourly data, on line 1".
  file = "date,hour,minute,watt_hours\n2026-07-22,14,15,250\n"
  Console.print("{read_hourly(file).size} readings" catch problem { "{problem}" })

  // This prints "refused at minute".
  object = `{"date":"2026-07-22","hour":14,"minute":15,"watt_hours":250}`
  Console.print("{read_hourly_json(object)}" catch problem { "refused at {problem.path}" })
}
```

A JSON error names the field in its `path`, and not in its text. For an array of readings, decode a `List<Row>` in the same way.

### Passing quarter-hour readings
If your data has minutes, pass it to `Meter.of_quarter_hours`, which adds it up into hours. Each reading has the hour and the minute at which it starts.

```stet
import acme/baseline { Meter, QuarterReading }
import time { Date }

fn main() {
  date = Date.of(2026, 7, 22) else panic("July has that day")
  meter = Meter.of_quarter_hours([
    QuarterReading { date, hour: 14, minute: 0, watt_hours: 100 },
    QuarterReading { date, hour: 14, minute: 15, watt_hours: 200 },
    QuarterReading { date, hour: 14, minute: 30, watt_hours: 0 },
    QuarterReading { date, hour: 14, minute: 45, watt_hours: 101 },
    QuarterReading { date, hour: 15, minute: 0, watt_hours: 250 },
  ])

  // This prints "401 Wh".
  // This prints "there's no reading for 2026-07-22 at 15:00".
  for hour in 14..16 {
    Console.print("{meter.reading(date, hour)} Wh" catch problem { "{problem}" })
  }
}
```

**An hour needs all four of its quarters,** or else it's missing, since a lost reading would otherwise be paid for as a saving. So pass a quarter in which nothing was used as 0 Wh. Two different readings for one quarter put its hour in conflict, even if another quarter is missing. Everything else is still by the whole hour, so a problem doesn't name the quarter.

## What you get back
A statement has a line for each event, ordered by date and then by the window's start. Each line is either paid or *held*, and one that's held doesn't stop the others. Every `cap` below is a mark, which is `:capped` or `:uncapped`.

| Type | What it has |
|-|-|
| `Statement` | It has `cap`, `lines` and `held_count`, with the paid lines' `total_saving` and `total_payment`. |
| `Line` | It has `cap`, `event`, `price`, and an `outcome`, which is `:paid(Paid)` or `:held(Problem)`. |
| `Paid` | It has the `baseline`, its `hours`, the `saving` in watt-hours and the `payment` in cents. |
| `HourlyReduction` | This is one of a `Paid`'s hours. It has `cap`, `hour`, the `adjusted` baseline, the `actual` use and the `reduction`, which may be negative. |
| `Baseline` | It has `cap`, `event` and its `hours`. So that a customer can check those, it also has the ten `eligible_days`, the five `chosen_days` and the totals of the `mornings`. |
| `HourlyBaseline` | This is one of a `Baseline`'s hours. It has `cap`, `hour`, and the `unadjusted` and `adjusted` figures. |

You can read all of these, and print a statement, a line or an hour. Only the hours are plain data, which you can encode, or change a copy of, including its mark. Save a statement or a line as its text.

A baseline needs the window's readings on all ten days, and the morning's on the five chosen days and the event day. Gaps and conflicts in other hours don't matter to it. A line is held if its baseline is refused, or else over the earliest hour of its own window that's missing or in conflict.

| `Problem` | Why the line is held |
|-|-|
| `morning_overlaps_event(date, hour)` | The morning overlaps the window of an event that's listed for that date, and this is the earliest hour that does. It comes ahead of any other problem. Choose another morning, which may end as that window starts, or start as it ends. |
| `missing_reading(date, hour)` | A reading that's needed wasn't given. |
| `conflicting_readings(date, hour)` | It was given more than once, with different values. |
| `too_few_eligible_days` | The ten days would reach back past the year 0. |
| `no_morning_ratio` | The baseline is uncapped, and the event morning used power, but the five chosen mornings used none. |
| `too_large` | The baseline is uncapped, and a figure doesn't fit in an Int. |

| `Refusal` | Why `settle` fails, with no statement |
|-|-|
| `events_overlap(date, hour)` | The windows of two of the season's events share an hour, and this is the earliest. Events that differ only in price or morning count as two. It comes first, whatever the readings. |
| `too_large` | A saving, a payment or a total doesn't fit in an Int. |

### Getting one baseline
`baseline.capped(meter, calendar, event)` returns one event's `Baseline`, or fails with its `Problem`. demo/main.stet does that with readings from a CSV file. `calendar.eligible_days(date)` returns the ten days, so that you know which readings to fetch, and `meter.reading(date, hour)` and `meter.total(date, hours)` return what was used.

## Limits
- **An event that's missing from the calendar can't be allowed for.** Its hours count as ordinary use, so a customer who cut power for it may get a lower baseline, with no warning. Nor can the package tell that a reading is in the wrong time zone.
- **Two separate statements can each pay for the same hour.**
- **A weekend event can pay a site that cut nothing,** since its ten days are still weekdays. If the site uses 1,000 Wh an hour on weekdays and 100 Wh at weekends, its capped baseline is 800 Wh. An uncapped one follows the quiet morning, and pays nothing.
- **One watt-hour on an idle morning earns the whole 20%.** If the five chosen mornings and the event morning all used nothing, the baseline isn't adjusted. If the event morning used anything at all, the capped baseline is 120%, and an uncapped line is held.
- **A window that's split in two can pay a site that cut nothing,** since each half chooses its own five days. You have to split a window if its price changes partway.
- **A site that shuts down before its morning is paid nothing uncapped,** since its baseline is scaled to zero. Its capped baseline is 80%.
- **An event's window can't start at midnight, or run past it,** since its morning has to be earlier on the same date.
- **A quarter-hour meter can hold a line that an hourly one would pay.** That happens if an hour that's needed lost one quarter, or is repeated as the clocks go back and its quarters differ, even with equal totals.
- **The time grows with the square of the number of events,** since each baseline reads the whole list. A thousand take about 40 ms, and 20,000 about 15 s.

## The uncapped figure, and banning it
Some programs pay on the whole morning adjustment. For those, call `baseline.uncapped` in place of `baseline.capped`, or import acme/baseline/uncapped_season and call its `settle`. The result is marked as uncapped, down to each hour that you might print or save. For the statement, Stet asks you to grant the package this line, below its entry in your package.stet:

    may use baseline.uncapped

With no cap, a customer can raise their baseline without limit by using more on the event morning. So Stet counts both calls as *opt-outs*, which your team can ban. The grant doesn't lift a ban.

### The ban
In your package.stet, **replace the line that begins with `limits`** by the lines below, and keep the `may` lines that were under it. If there's no such line, add these at the end. If there are several, your programs have different limits, so follow the section on that instead.

    limits
      nobody may use acme/baseline.uncapped
      nobody may use other opt-outs

**Leave no path after `limits`.** A new project has `limits src/main.stet`, which covers only that program. With no path, the block covers every program and library in the project, including those that you add later. None of them builds if it asks for an uncapped baseline or statement, and capped ones are unaffected.

**Keep both `nobody` lines.** The first bans the copy that you added, even from a package that you trust. Write your own scope in place of `acme`, and leave that line out only if you haven't added this package yourself. The second bans any copy that comes with another package, whatever its scope, so you don't have to know that it's there. The first by itself doesn't stop those.

The ban goes by the modules that are imported, and not by what's called. So if another package offers both figures from one module, that whole module is refused, even for a capped call.

### Allowing an unrelated opt-out
The second line also refuses opt-outs that have nothing to do with baselines, from Stet's libraries or any package. To allow one, keep the ban, and add a line to the same block that names the opt-out and the modules that may use it:

    only src/main may use system.any_path

Stet's error gives the name to write. For a package's own use, the module is its folder, such as `deps/vendor.billing`. If the opt-out's package only came bundled with another, add it yourself too, or Stet rejects the line for programs that don't import it.

Some new projects need such a line from the start, for the script that they come with. In a new server, run `stet needs test/run.stet --fix`, and add:

    only test/run may use exec.any_environment, web.bearer_from_secret

Stet suggests the same kind of line when it refuses an uncapped figure. **Never add one that names `uncapped` or `uncapped_season`,** since that can lift the ban.

### If programs need different limits
The block's `may` lines now apply to every program too, and a script such as test/run.stet is a program. The ban is safest if you keep the one block, and list all that they need in it, as `stet needs FILE --fix` does. Each program may then reach what the others do, but lines such as `only src/main may use network` can still say which modules use what.

Stet refuses a program or a library that two blocks cover, so you can't add a narrower block beside that one. If you need separate blocks, as a server and its web page do, give each a path, and **repeat the whole ban in every one:**

    limits src
      nobody may use acme/baseline.uncapped
      nobody may use other opt-outs

    limits hosts
      nobody may use acme/baseline.uncapped
      nobody may use other opt-outs

Put each block's own `may` lines under its ban. A path is a folder or a program's main file, so keep each library in a folder. **Whatever is outside those paths then has no ban,** and nothing warns you. So give each new program or library a block with the ban, or put it in a folder that has one. A block that `stet new` or `stet needs --fix` writes for you doesn't have it.

### What no ban reaches
- **It can't see source files that were pasted in.** If this package's files are among your own, or among another package's own, calling them isn't an opt-out. A package that does so still has to ask you for a grant that names `uncapped`, so refuse that. Nothing that's capped needs one.
- **It can't see a copy that's used by code that you've marked `trusted`** in package.stet, unless it's the one that the first line names. Stet doesn't count a trusted package's or folder's opt-outs, and it needs no grants.
- **It doesn't stop a copy that's been changed to have no opt-out,** or code that does its own arithmetic on the readings or the morning totals.
- **It doesn't cover code in tests,** or a subfolder that has a package.stet of its own, which is another project.

## What's proved
These hold for every input, given that Stet's standard library does what it claims. Some of its claims are assumed, and not proved. The top of proved.stet says where to find each proof.

- Every baseline follows steps 1 to 3 exactly, with NOTES.md's rules for ties and rounding, and an uncapped one does so without the cap. It has a figure for each hour of its window, and each unadjusted figure lies between the five days' smallest and largest reading for that hour.
- A statement has one line for each different event, in order, with that event's price. Its baseline or its problem is what `capped` or `uncapped` gives once the season's events are added to the calendar, and its payment follows steps 4 and 5 exactly.
- No hour is paid twice in one statement, and its totals and the number held are right.
- Every result has the mark of the call that made it, as does each of its parts. No figure is outside the cap unless it's marked as uncapped.
- Nothing rests on a reading that's missing or in conflict. A baseline is refused, a line held or a statement refused only for a true reason from the tables above, and any reading that it names is one that's needed. An overlap is always reported, and comes first.
- Cutting power during an event in the calendar can't change the baseline for any event, capped or uncapped. Nor can what's used once the settled event's window has started, or on earlier weekends, holidays and event days. None of those can get a baseline refused, so long as no reading goes missing or into conflict.
- On that same condition, using less during the season's events never lowers a line's payment or gets it held. But a saving can grow until the whole statement is refused as too large.
- A quarter-hour meter's hours are missing, in conflict or the sum of their quarters, exactly as described above. Losing readings never turns an hour's figure into a different one.
- The order of the readings, and how often each is given, never changes a figure, or whether something is held or refused. Nor does giving the same use by the quarter instead of the hour, if the two meters have their gaps and conflicts in the same hours.
- The package's calls always end, and never panic.

The compiler also checks that the package only scales a figure without the cap by way of `uncapped`, though it wouldn't catch new code that did that arithmetic itself.

The proofs rely on the rules of the types that you pass in. Those are checked as your program builds or decodes a value, unless its compiler can prove them.

## What's only tested
- Those types accept what they should, and refuse the rest. A calendar whose events have no windows doesn't decode (tests/inputs.tests).
- It makes no difference to list an event in the calendar twice, or to list the settled event or a later one (tests/same_day.tests).
- If several readings are bad, the same one is named for either kind of meter, and for any order of the readings (tests/season_rules.tests).
- Problems, refusals, lines and statements print as they should, and an hour's mark shows when it's printed or written as JSON.
- The ban, as it's written above, stops the uncapped calls and lets the capped ones through, even once an unrelated opt-out is allowed. It's tried throughout a new project (test/ban_project.sh), on copies of this package (test/ban_copies.sh, and by hand slow/ban_more_copies.sh), and a line at a time (test/ban.sh).
- Another program can't change, build or decode a `Baseline`, a `Statement`, a `Line` or a `Paid`, leave a field out of an input or a mark out of an hour, or make one meter from both kinds of reading (test/misuse.sh).
- The demo, which has no proofs, prints the right baseline. Both it and the example of hourly data refuse any other column or field (demo/main.tests and test/hourly.sh).
- The examples above build, and print what they say (test/readme.sh).
- A program that has `must not panic` can print a problem or a refusal (test/no_panic.sh).

The whole calculation is also compared with plain models on generated inputs (tests/model.tests, tests/season_model.tests and tests/quarter_model.tests), and tests/limits.tests shows the four surprising payments under "Limits".
