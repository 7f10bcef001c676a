import ./helpers { date, in_july, july, past_event }

fn calendar(holidays: [Date], event_days: [Date]) -> Calendar {
  Calendar {
    holidays: Set.of(holidays),
    past_events: event_days.map(day => past_event(day, 14, 17)),
  }
}

test "weekends and the event day itself are skipped" {
  days = calendar([], []).eligible_days(july(22))
  expect days == in_july([21, 20, 17, 16, 15, 14, 13, 10, 9, 8])
}

test "holidays and past events are skipped, and a day may be both" {
  days = calendar(in_july([20, 14]), in_july([14, 21, 9])).eligible_days(july(22))
  expect days == in_july([17, 16, 15, 13, 10, 8, 7, 6, 3, 2])
}

test "a day with any event is skipped whole, whatever its hours and however many it has" {
  (start, end) = each((0, 1), (14, 17), (23, 24), (0, 24))
  past_events = [
    past_event(july(21), start, end),
    past_event(july(16), start, end),
    past_event(july(21), 14, 17),
  ]

  days = Calendar { holidays: Set(), past_events }.eligible_days(july(22))
  expect days == in_july([20, 17, 15, 14, 13, 10, 9, 8, 7, 6])
}

test "entries on a weekend, on the event day or after it change nothing" {
  days = calendar(in_july([18, 22, 23]), in_july([19, 22, 30])).eligible_days(july(22))
  expect days == in_july([21, 20, 17, 16, 15, 14, 13, 10, 9, 8])
}

test "an event on a weekend or a Monday looks back to Friday" {
  days = calendar([], []).eligible_days(july(each(18, 19, 20)))
  expect days == in_july([17, 16, 15, 14, 13, 10, 9, 8, 7, 6])
}

test "the days run back through a leap day and a new year" {
  expect calendar([], []).eligible_days(date("2028-03-01"))[0] == date("2028-02-29")
  expect calendar([], []).eligible_days(date("2027-01-04"))[9] == date("2026-12-21")
}

test "a long run of events is looked past" {
  days = calendar([], date("2020-01-01").through(july(31))).eligible_days(july(22))
  expect days[0] == date("2019-12-31") and days[9] == date("2019-12-18")
}

test "the first and last dates" {
  expect calendar([], []).eligible_days(date("9999-12-31"))[0] == date("9999-12-30")
  expect calendar([], []).eligible_days(date("0000-01-15"))[9] == date("0000-01-03")
  expect calendar([], []).eligible_days(date("0000-01-14")) fails :too_few_eligible_days
  expect calendar([], []).eligible_days(date("0000-01-01")) fails :too_few_eligible_days
}
