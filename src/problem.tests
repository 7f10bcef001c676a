import ./helpers { july }

test "a problem names the hour to look at" {
  expect "{Problem.morning_overlaps_event(july(1), 9)}"
    == "the morning overlaps another event on 2026-07-01 at 09:00"
  expect "{Problem.missing_reading(july(1), 9)}" == "there's no reading for 2026-07-01 at 09:00"
  expect "{Problem.missing_reading(july(22), 14)}" == "there's no reading for 2026-07-22 at 14:00"
  expect "{Problem.conflicting_readings(july(1), 14)}"
    == "the readings for 2026-07-01 at 14:00 disagree"
  expect "{Problem.conflicting_readings(july(22), 0)}"
    == "the readings for 2026-07-22 at 00:00 disagree"
}

test "the other problems say what's wrong" {
  expect "{Problem.too_few_eligible_days}" == "there aren't ten eligible days before the event"
  expect "{Problem.no_morning_ratio}"
    == "the five chosen mornings used nothing, so there's no uncapped adjustment"
  expect "{Problem.too_large}" == "the uncapped baseline is too large for an Int"
}
