import ./helpers { march }

test "the club's clock goes forward for the summer" {
  expect at(march(27).start_of_day() + 9h) == slots.minute_at(march(27), 9)
  expect at(march(28).start_of_day() + 23h + 30m) == slots.minute_at(march(29), 0, 30)
}

// The proofs in safety.stet take this for granted.
test "no shift begins or ends twice, even on the night that the clock goes back" {
  var moment = march(1).start_of_day()
  while moment < march(1).start_of_day() + 24h * 366 {
    (earlier, later) = (at(moment - 1s), at(moment))
    expect slots.current(earlier) <= slots.current(later)
    expect slots.first_coming(earlier) <= slots.first_coming(later)
    moment += 15m
  }
}
