# baseline
A Stet package that computes what a customer would have used during a peak event. It takes the ten most recent weekdays that are neither holidays nor earlier event days, and averages the five with the highest use over the event window. It then scales that by how the event morning compared with those five mornings, by at most twenty percent. It also settles a whole season of events, with a statement of what each one saved and is paid.

## Using it
Add it to your program, under a scope of your choice:

    stet add PATH/TO/THIS/FOLDER acme/baseline

```stet
import acme/baseline { Calendar, Event, Hours, Meter, PastEvent, Reading }
import time { Date }

fn july(day: Int) -> Date { Date.of(2026, 7, day) else panic("July has that day") }

fn main() {
  var readings: List<Reading> = [Reading { date: july(22), hour: 10, watt_hours: 1500 }]
  for date in july(1).through(july(21)) {
    readings.push(Reading { date, hour: 10, watt_hours: 1000 })
    readings.push(Reading { date, hour: 14, watt_hours: 2000 })
  }

  calendar = Calendar {
    holidays: Set.of([july(20)]),
    past_events: [PastEvent { date: july(15), window: Hours { start: 14, end: 17 } }],
  }

  event = Event {
    date: july(22),
    morning: Hours { start: 10, end: 11 },
    window: Hours { start: 14, end: 15 },
  }

  result = baseline.capped(Meter.of(readings), calendar, event)
  for row in result.hours {
    // This prints "14:00 2000 Wh, capped 2400 Wh".
    Console.print("{row.hour}:00 {row.unadjusted} Wh, {result.cap} {row.adjusted} Wh")
  }
}
```
demo/main.stet is a fuller program, which takes its readings from CSV. To read CSV or JSON yourself, see "Reading hourly data".

| Call | What it does |
|-|-|
| `Meter.of(readings)` | Holds one customer's hourly readings, given in any order. One meter serves any number of events. |
| `Meter.of_quarter_hours(readings)` | Does the same with quarter-hour readings. See below. |
| `capped(meter, calendar, event)` | Returns the `Baseline` for each hour of the event window. |
| `uncapped(meter, calendar, event)` | Does the same with no cap on the adjustment. See below. |
| `calendar.eligible_days(date)` | Returns the ten days, so that you know which readings to fetch. |
| `meter.reading(date, hour)`, `meter.total(date, hours)` | Return what was used in an hour, or over several. |

A `Baseline` also has the ten days, the five that were chosen and the morning totals, so that a customer can check the figures. Its rows are plain data, so your program can change a copy of one, including its mark.

Dates and hours are the customer's local ones. Hour 14 runs from 14:00 to 15:00, and `Hours` doesn't include its `end`. The morning and the window each have at least one hour. The morning has to end by the time the window starts, and the window by midnight. An hourly reading is a whole number of watt-hours, from 0 to about 7.6 × 10^16, which is the most for which five days' total fits in an Int. Building a value that breaks one of these rules panics, so test outside data first, as with `WattHours.of(n)`, or decode it into these types as shown below.

The calendar lists each event with its date and its window, in any order, and may have several for one date. An earlier day with any event on it is skipped whole. If an hour of the morning is in the window of an event that's listed for the same date, the baseline is refused, and you have to choose another morning. One that ends as that window starts, or starts as it ends, is accepted. You can keep one calendar for the whole season, since it makes no difference if you list the event that's being settled, one that starts later, or the same one twice.

**An event that's missing from the calendar can't be allowed for.** Its hours count as ordinary use, so a customer who cut power for it may get a lower baseline, with no warning.

A baseline needs the window's readings on all ten days, and the morning's on the five chosen days and the event day. Gaps and conflicts in other hours don't matter. A call can fail with one of these cases of `Problem`:

| Problem | Why |
|-|-|
| `morning_overlaps_event(date, hour)` | The morning overlaps a listed event, and this is the earliest hour that does. It comes ahead of any other problem, whatever the readings. |
| `missing_reading(date, hour)` | A reading that's needed wasn't given. With quarter-hour readings, one or more of the hour's four wasn't. |
| `conflicting_readings(date, hour)` | It was given more than once, with different values. |
| `too_few_eligible_days` | The ten days would reach back past the year 0. |
| `no_morning_ratio` | Uncapped only: the event morning used power, and the five chosen mornings used none. |
| `too_large` | Uncapped only: a figure doesn't fit in an Int. |

NOTES.md says how ties, idle mornings and rounding at the cap are settled.

## Reading hourly data
**Refuse hourly data that has any column or field besides the date, the hour and the watt-hours.** `csv.decode` and `json.decode` skip the ones that they don't know, so they'd take quarter-hour data for hourly. Check a CSV's header first, as the demo does, and read JSON with `json.decode_strict`:

```stet
import acme/baseline { Hour, Reading, WattHours }
import csv
import json { Json }
import time { Date }

data Row { date: Date, hour: Hour, watt_hours: WattHours }
Row is csv.Csv
Row is Json

fn read_hourly(text: Str) -> List<Reading> {
  var header = csv.reader(text, ',')
  known = csv.column_names<Row>()
  if header.next() and header.row.first_where(name => not known.has(name)) is some(column) {
    fail csv.RecordError { column, line: header.line, message: "isn't a column of hourly data" }
  }

  rows = csv.decode<Row>(text, ',')
  rows.map(row => Reading { date: row.date, hour: row.hour, watt_hours: row.watt_hours })
}

fn read_hourly_json(text: Str) -> Reading {
  row = json.decode_strict<Row>(text)
  Reading { date: row.date, hour: row.hour, watt_hours: row.watt_hours }
}

fn main() {
  // This prints "minute: isn't a column of hourly data, on line 1".
  file = "date,hour,minute,watt_hours\n2026-07-22,14,15,250\n"
  Console.print("{read_hourly(file).size} readings" catch problem { "{problem}" })

  // This prints "refused at minute".
  object = `{"date":"2026-07-22","hour":14,"minute":15,"watt_hours":250}`
  Console.print("{read_hourly_json(object)}" catch problem { "refused at {problem.path}" })
}
```

A JSON error names the field in its `path`, and not in its text. For an array of readings, decode a `List<Row>` in the same way.

**Once you've dropped the minute, the package can't tell quarters from repeats.** Equal hourly readings count once, so four quarters of 250 Wh become an hour of 250 Wh, and are paid a quarter of what's due with no warning. Pass data that has minutes as quarter-hour readings.

## Passing quarter-hour readings
If a meter reports every fifteen minutes, pass its readings as they come to `Meter.of_quarter_hours`. It adds them up into hours, and the meter serves wherever an hourly one does.

```stet
import acme/baseline { Meter, QuarterReading }
import time { Date }

fn main() {
  date = Date.of(2026, 7, 22) else panic("July has that day")
  meter = Meter.of_quarter_hours([
    QuarterReading { date, hour: 14, minute: 0, watt_hours: 100 },
    QuarterReading { date, hour: 14, minute: 15, watt_hours: 200 },
    QuarterReading { date, hour: 14, minute: 30, watt_hours: 0 },
    QuarterReading { date, hour: 14, minute: 45, watt_hours: 101 },
    QuarterReading { date, hour: 15, minute: 0, watt_hours: 250 },
  ])

  // This prints "401 Wh".
  // This prints "there's no reading for 2026-07-22 at 15:00".
  for hour in 14..16 {
    Console.print("{meter.reading(date, hour)} Wh" catch problem { "{problem}" })
  }
}
```

- A reading has the hour and the minute at which it starts. The minute is 0, 15, 30 or 45, and the watt-hours are from 0 to 19,215,358,410,114,116. Building one with any other value panics, so test outside data first, with `Minute.of(n)` and `QuarterWattHours.of(n)`, or decode it into these types.
- **An hour needs all four of its quarters.** With fewer it's missing, as hour 15 is above, since a lost reading would otherwise be paid for as a saving. Pass a quarter in which nothing was used as 0 Wh.
- The readings may be in any order, and one that's given twice, alike in every way, counts once. Two different readings for one quarter put its hour in conflict.
- Mornings, windows, figures and problems are still by the whole hour, so a problem names the hour and not the quarter.
- A meter is made from one kind of reading, and never from both.

## Settling a season
`season.settle` takes one customer's meter, the calendar and the season's events, each with its price in whole cents per kilowatt-hour. It returns a capped `Statement`.

```stet
import acme/baseline { Calendar, Event, Hours, Meter, Reading }
import acme/baseline/season { PricedEvent }
import time { Date }

fn july(day: Int) -> Date { Date.of(2026, 7, day) else panic("July has that day") }

fn afternoon_event(day: Int, price: season.Price) -> PricedEvent {
  morning = Hours { start: 10, end: 11 }
  window = Hours { start: 14, end: 15 }
  PricedEvent { event: Event { date: july(day), morning, window }, price }
}

fn main() {
  // The site cuts its use to 1,500 Wh on the 22nd. Its readings for the 23rd haven't come in.
  var readings = List<Reading>()
  for date in july(1).through(july(22)) {
    readings.push(Reading { date, hour: 10, watt_hours: 1000 })
    readings.push(Reading { date, hour: 14, watt_hours: if date.day == 22 { 1500 } else { 2000 } })
  }

  calendar = Calendar { holidays: Set.of([july(20)]), past_events: [] }
  events = [afternoon_event(23, price: 60), afternoon_event(22, price: 50)]
  statement = season.settle(Meter.of(readings), calendar, events)

  // This prints "2026-07-22 14:00-15:00 capped: 500 Wh at 50 c/kWh, 25 c".
  // This prints "2026-07-23 14:00-15:00 capped: held, there's no reading for 2026-07-23 at 10:00".
  // This prints "Total capped: 500 Wh, 25 c, 1 held".
  Console.print("{statement}")

  for line in statement.lines {
    :paid(paid) = line.outcome else continue
    for row in paid.hours {
      // This prints "14:00 capped 2000 Wh, used 1500 Wh".
      Console.print("{row.hour}:00 {row.cap} {row.adjusted} Wh, used {row.actual} Wh")
    }
  }
}
```

| Type | What it has |
|-|-|
| `Statement` | `cap`, `lines`, `total_saving`, `total_payment` and `held_count`. The totals are those of the paid lines. |
| `Line` | `cap`, `event`, `price`, and an `outcome`, which is `:paid(Paid)` or `:held(Problem)`. |
| `Paid` | `baseline`, `hours`, `saving` in watt-hours and `payment` in cents. |
| `HourlyReduction` | `cap`, `hour`, the `adjusted` baseline, the `actual` use and the `reduction`, which is the first less the second and may be negative. |

Your program can read all of these, and print a statement, a line or an hour. Only an hour is plain data, which you can encode or change a copy of. Save a statement or a line as its text.

- The events may be in any order, and one that's given twice, alike in every way, counts once. The lines are ordered by date, and then by the window's start.
- Every event of the season counts as listed in the calendar, even if its line is held. One that's only in the calendar gets no line.
- A saving is the sum of the line's reductions, or zero if that's negative. Its payment is rounded half up to a whole cent, once for each event. A price may be zero, but not negative.
- A line is held if its baseline is refused, or else over the earliest hour of its window whose reading is missing or in conflict. The other events are still settled.

The whole call can fail with one of these cases of `Refusal`:

| Refusal | Why |
|-|-|
| `events_overlap(date, hour)` | The windows of two different events share an hour, and this is the earliest. Events that differ only in price or morning are different. It comes first, whatever the readings. |
| `too_large` | A saving, a payment or a total doesn't fit in an Int. |

Each event's baseline reads the whole list of events, so the time grows with the square of their number. A thousand take about 40 ms, and 20,000 about 15 s.

## The uncapped figure, and banning it
With no cap, a customer can raise their baseline without limit by using more on the event morning. So `uncapped` is an opt-out, and `cap` is always `:uncapped`, both on its result and on each row of `hours`. So a row that you print or save keeps its mark.

To get an uncapped statement, import acme/baseline/uncapped_season, and call its `settle` in place of `season.settle`. Stet also asks you to grant the package that opt-out, by this line below its entry in your package.stet. The grant doesn't lift a ban.

    may use baseline.uncapped

### The ban
In your package.stet, **replace the line that begins with `limits`** by the lines below, and keep the `may` lines that were under it. If there's no such line, add these at the end. If there are several, your programs have different limits, so follow the section on that instead.

    limits
      nobody may use acme/baseline.uncapped
      nobody may use other opt-outs

**Leave no path after `limits`.** A new project has `limits src/main.stet`, which covers only that program. With no path, the block covers every program and library in the project, including those that you add later. None of them builds if it asks for an uncapped baseline or statement, and capped ones are unaffected.

**Keep both `nobody` lines.** The first bans the copy that you added, even from a package that you trust. Write your own scope in place of `acme`, and leave that line out only if you haven't added this package yourself. The second bans any copy that comes with another package, whatever its scope, so you don't have to know that it's there. The first by itself doesn't stop those.

The ban goes by the modules that are imported, and not by what's called. So if another package offers both figures from one module, that whole module is refused.

### Allowing an unrelated opt-out
The second line also refuses opt-outs that have nothing to do with baselines, from Stet's libraries or any package. To allow one, keep the ban, and add a line to the same block that names the opt-out and the modules that may use it:

    only src/main may use system.any_path

Stet's error gives the name to write. For a package's own use, the module is its folder, such as `deps/vendor.billing`. If the opt-out's package only came bundled with another, add it yourself too, or Stet rejects the line for programs that don't import it.

Some new projects need such a line from the start, for the script that they come with. In a new server, run `stet needs test/run.stet --fix`, and add:

    only test/run may use exec.any_environment, web.bearer_from_secret

Stet suggests the same kind of line when it refuses an uncapped figure. **Never add one that names `uncapped` or `uncapped_season`,** since that can lift the ban.

### If programs need different limits
The block's `may` lines now apply to every program too, and a script such as test/run.stet is a program. The ban is safest if you keep the one block, and list all that they need in it, as `stet needs FILE --fix` does. Each program may then reach what the others do, but lines such as `only src/main may use network` can still say which modules use what.

Stet refuses a program or a library that two blocks cover, so you can't add a narrower block beside that one. If you need separate blocks, as a server and its web page do, give each a path, and **repeat the whole ban in every one:**

    limits src
      nobody may use acme/baseline.uncapped
      nobody may use other opt-outs

    limits hosts
      nobody may use acme/baseline.uncapped
      nobody may use other opt-outs

Put each block's own `may` lines under its ban. A path is a folder or a program's main file, so keep each library in a folder. **Whatever is outside those paths then has no ban,** and nothing warns you. So give each new program or library a block with the ban, or put it in a folder that has one. A block that `stet new` or `stet needs --fix` writes for you doesn't have it.

### What no ban reaches
- **Source files that were pasted in.** If this package's files are among your own, or among another package's own, calling them isn't an opt-out. A package that does so still has to ask you for a grant that names `uncapped`, so refuse that. Nothing that's capped needs one.
- **A copy that's used by code that you've marked `trusted`** in package.stet, unless it's the one that the first line names. Stet doesn't count a trusted package's or folder's opt-outs, and it needs no grants.
- **A copy that's been changed to have no opt-out,** or code that does its own arithmetic on the readings or the morning totals.
- **Code in tests,** and a subfolder that has a package.stet of its own, which is another project.

## What's proved
These hold for every input, given that Stet's standard library does what it claims. Some of its claims are assumed, and not proved. The rules that compare two meters are in proofs/, and proved.stet says where to find each.

Of a baseline:
- The ten days are the most recent weekdays before the event that are neither holidays nor event days in your calendar.
- The five chosen days are those of the ten with the highest use over the window, and a tie goes to the more recent.
- There's a figure for each hour of the window, and neither the window nor the morning is empty.
- Each hour's unadjusted figure is the five days' average, rounded half up, and lies between their smallest and largest reading for that hour.
- An uncapped figure is the unadjusted one times the morning ratio, rounded half up. That ratio is the event morning's use over the average of the five chosen mornings.
- A capped figure is between 80% and 120% of the unadjusted one. It's worked out in the same way, with the ratio held to that range, and is moved back by one watt-hour if rounding crossed the cap.
- Every result of `uncapped` is marked as uncapped, as is any baseline with a figure outside the cap. Each row has the same mark as its baseline.
- No baseline rests on a reading that's missing or in conflict.
- Cutting power during an event in the calendar can't change the baseline for any event, on that day or another, capped or uncapped. Nor can it get one refused, so long as no reading goes missing or into conflict.
- The same goes for what's used once the settled event's window has started, and on earlier weekends, holidays and event days.

Of a baseline that's refused:
- The problem is a true one, as in the table of problems above. Any reading that it names is one that the baseline needs, so a gap or a conflict in any other hour is accepted.
- It's `morning_overlaps_event` exactly when an hour of the morning is in the window of an event listed for that date, whatever else is wrong. It names the earliest such hour.
- With no such overlap, `capped` is never refused if there are ten eligible days, and the meter has their mornings, their windows and the event morning. `uncapped` is then refused only if there's no ratio or a figure doesn't fit.

Of a statement, capped or uncapped:
- It has one line for each different event, in order, with that event's price. Each line's baseline, or its baseline's problem, is what `capped` or `uncapped` gives once the season's events are added to the calendar.
- A line with a baseline is paid exactly when the meter has every hour of its window, and is otherwise held over the earliest hour that's missing or in conflict. Its reductions, saving and payment are exactly as described above.
- No hour is paid twice in one statement. Two separate statements can each pay for the same hour.
- The totals are the sums of the paid lines, and the number held is right.
- The statement has the mark of the call that made it, and so do its lines, their baselines and their hours.
- It's refused with `events_overlap` exactly when two different events of the season share an hour, and that names the earliest. Otherwise it's refused only if a total doesn't fit in an Int.
- Using less during the season's events never lowers a line's payment or gets it held, so long as no reading goes missing or into conflict. But a saving can grow until the whole statement is refused as too large.

Of the readings:
- A quarter-hour meter has an hour in conflict exactly when two readings for one of its quarters differ. Otherwise the hour is missing if any of its quarters is, and with all four its use is their sum, each counted once.
- Losing quarter-hour readings never turns an hour's figure into a different one.
- The order of the readings, and how often each is given, never changes an hour's figure, a baseline, a saving, a payment or a total. Nor does it change whether something is held or refused.
- A quarter-hour meter gives the same answers of all those kinds as an hourly one whose readings are the sums of its quarters, **if the two have their gaps and conflicts in the same hours.** They may not. An hour that lost one quarter is missing, and one that's repeated as the clocks go back is in conflict if its quarters differ, even with equal totals. A line that needs such an hour is held, where an hourly meter's could be paid.

The package's calls always end, and never panic. The compiler also checks that the package only scales a figure without the cap by way of `uncapped`, though it wouldn't catch new code that did that arithmetic itself.

The proofs start from the values that you pass in. They can't tell that a past event is missing from your calendar, or that a reading is in the wrong time zone, and they don't cover the demo. When a baseline has several bad readings, they don't say which one is named. So it's only tested that the same one is named for either kind of meter, and for any order of the readings.

## What's checked at run time
The rules for `Hour`, `Minute`, `WattHours`, `QuarterWattHours`, `Hours`, `Event` and `Price` are checked when your program builds or decodes one, unless its compiler can prove them. The proofs rely on those rules.

## What's only tested
- That those seven types accept what they should, and refuse the rest. Every run of hours is tried, as is every pair of a morning and a window (tests/inputs.tests).
- That it makes no difference to list an event twice, or to list the settled event or a later one (tests/same_day.tests).
- That a calendar whose events have no windows doesn't decode.
- The wording of each of the six problems and the two refusals, and how a statement and its lines print.
- That the ban stops a build that asks for an uncapped baseline or statement, and not one that asks for a capped one. It's tried as it's written above, on programs and libraries throughout a new project (test/ban_project.sh) and on copies of this package (test/ban_copies.sh, and slow/ban_more_copies.sh, which is run by hand), and as its first line alone in one program's block (test/ban.sh). Allowing an unrelated opt-out leaves it in force (test/ban_copies.sh).
- That another program can't change any field of a baseline, a statement, a line or a `Paid`, build one of its own, decode one from JSON, or leave a field out of a `Calendar`, a `PastEvent`, an `Event`, an `Hours`, an `HourlyBaseline`, a `Reading` or a `QuarterReading`, a price out of a `PricedEvent` or a mark out of an `HourlyReduction` (test/misuse.sh).
- That one meter can't be made from both kinds of reading (test/misuse.sh).
- That a quarter-hour meter's statement names the same problems as an hourly one's, and that the order of the readings doesn't change which are named (tests/season_rules.tests).
- That the demo, and the way to read hourly data above, refuse any other column or field (demo/main.tests and test/hourly.sh).
- That an hour's mark shows when it's printed or written as JSON.
- That the examples above build, and print what they say (test/readme.sh), and what the demo prints.

The whole calculation is also compared with a plain model on generated inputs (tests/model.tests, tests/season_model.tests and tests/quarter_model.tests).
