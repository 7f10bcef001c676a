expect divide_half_up(0, 5) == 0
expect divide_half_up(12, 5) == 2
expect divide_half_up(13, 5) == 3

test "a half goes up, and not to the even number" {
  expect divide_half_up(1, 2) == 1
  expect divide_half_up(3, 2) == 2
  expect divide_half_up(5, 2) == 3
}
