const tea = Happening { minute: 2, minutes_long: 4, count: 3, appliance: :kettle, street: :shore }
const sawing = Happening { minute: 0, minutes_long: 9, count: 1, appliance: :saw, street: :quarry }

test "kettles go on one after another, and each boils for the same time" {
  seconds = [119, 120, 126, 132, 359, 360, 371, 372]
  expect seconds.map(second => tea.switched_on(second)) == [0, 1, 2, 3, 3, 2, 1, 0]
  expect tea.end_second() == 372 and tea.peak_watts() == 6000
}

fn watts_after_a_dip_to(frequency: Int) -> Int {
  var relays = Protection()
  relays.watch_for_a_second(frequency)
  rated_watts([tea, sawing], 200, relays, 18_000)
}

test "a dark street takes nothing, whatever is switched on there" {
  expect watts_after_a_dip_to(50_000_000) == 74_000
  expect watts_after_a_dip_to(47_900_000) == 55_000
  expect watts_after_a_dip_to(47_400_000) == 49_000
  expect watts_after_a_dip_to(46_900_000) == 33_000
  expect watts_after_a_dip_to(46_400_000) == 9000
  expect watts_after_a_dip_to(44_900_000) == 4000
}
