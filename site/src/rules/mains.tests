test "ten spare kilowatts add a hundredth of a hertz each second" {
  expect swing(nominal, 70_000, 60_000) == 50_010_000
  expect swing(nominal, 60_000, 70_000) == 49_990_000
  expect swing(nominal, 60_000, 60_000) == nominal
}

test "the generators neither run backward nor pass their runaway speed" {
  expect swing(5, 0, 1000) == 0
  expect swing(runaway - 5, 1000, 0) == runaway
}

test "a load takes less when the mains are slow, and more when they're fast" {
  expect drawn_at(45 * hertz, 100_000) == 81_000
  expect drawn_at(55 * hertz, 100_000) == 121_000
  expect drawn_at(0, 100_000) == 0
}

test "a minute at 49 Hz moves the clock by 58.8 seconds" {
  var clock = TownClock()
  for _ in 0..60 { clock.run_for_a_second(49 * hertz) }
  expect clock.cycles() == 2940 and clock.shown_ms() == 58_800
}

test "parts of a cycle are carried over" {
  var clock = TownClock()
  clock.run_for_a_second(49_500_000)
  expect clock.cycles() == 49
  clock.run_for_a_second(49_500_000)
  expect clock.cycles() == 99
}
