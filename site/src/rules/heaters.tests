// Returns the joules that the heaters asked for.
fn Heaters.run(edit self, seconds: Int) -> Int {
  var joules = 0
  for _ in 0..seconds {
    joules += @watts()
    @run_for_a_second(true)
  }

  joules
}

test "heat that's postponed is all made up afterward" (wait: u8) {
  var heaters = Heaters()
  heaters.postpone_or_release()
  expect heaters.run(wait) == 0
  heaters.postpone_or_release()
  expect heaters.run(1000) == 18_000 * (1000 + Int(wait))
  expect heaters.watts() == 18_000
}

test "after eight minutes they come back by themselves, and can't be put off for two more" {
  var heaters = Heaters()
  heaters.postpone_or_release()
  expect heaters.run(480) == 0
  heaters.postpone_or_release()
  expect heaters.run(118) == 27_000 * 118
  expect not heaters.can_be_postponed()
  _ = heaters.run(2)
  expect heaters.can_be_postponed()
}

test "the water cools in a power cut too" {
  var heaters = Heaters()
  for _ in 0..100 { heaters.run_for_a_second(false) }
  expect heaters.seconds_in_hand() == 380 and heaters.is_catching_up()
}
