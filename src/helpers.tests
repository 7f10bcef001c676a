import time { Date }

pub fn date(text: Str) -> Date { Date.parse(text) else panic("a test's date is valid") }

// The tests are set in July 2026, whose Mondays are the 6th, 13th, 20th and 27th.
pub fn july(day: Int) -> Date { Date.of(2026, 7, day) else panic("July has that day") }

pub fn in_july(days: [Int]) -> List<Date> { days.map(day => july(day)) }
