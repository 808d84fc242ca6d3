import ./nests { march }

test "the club's clock goes forward for the summer" {
  expect at(march(27).start_of_day() + 9h) == slots.minute_at(march(27), 9)
  expect at(march(28).start_of_day() + 23h + 30m) == slots.minute_at(march(29), 0, 30)
}
