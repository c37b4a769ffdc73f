import ./samples { march }

test "a clock goes on past midnight, and knows the time of what it reads" {
  var clock = RunClock(march(1))
  for _ in 0..minutes_per_day + 61 { clock.tick() }
  expect clock.reading().label() == "2027-03-02 01:01"
  expect clock.time_of(clock.reading()) == clock.now
}
