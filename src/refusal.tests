import ./helpers { july }

test "a refusal says what's wrong" {
  expect "{Refusal.events_overlap(july(22), 16)}" == "two events overlap on 2026-07-22 at 16:00"
  expect "{Refusal.events_overlap(july(1), 9)}" == "two events overlap on 2026-07-01 at 09:00"
  expect "{Refusal.too_large}" == "the statement is too large"
}
