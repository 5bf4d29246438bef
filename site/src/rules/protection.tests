fn Protection.watch(edit self, frequency: Frequency, seconds: Int = 1) {
  for _ in 0..seconds { @watch_for_a_second(frequency) }
}

fn Protection.dark(self) -> List<Street> { Street.all.filter(street => not @is_lit(street)) }

test "a street stays lit at its posted figure, and goes just under it" {
  var protection = Protection()
  protection.watch(48_000_000)
  expect protection.dark().is_empty()
  protection.watch(47_999_999)
  expect protection.dark() == [:quarry]
}

test "a sudden fall takes every street that it passes" {
  var protection = Protection()
  protection.watch(46_900_000)
  expect protection.dark() == [:quarry, :boatyard, :shore]
}

test "streets come back a steady minute apart, and the last one out is the first" {
  var protection = Protection()
  protection.watch(47_400_000)
  protection.watch(49_500_000, seconds: 59)
  expect protection.dark() == [:quarry, :boatyard]
  protection.watch(49_500_000)
  expect protection.dark() == [:quarry]
  protection.watch(49_500_000, seconds: 60)
  expect protection.dark().is_empty()
}

test "a dip starts the steady minute again" {
  var protection = Protection()
  protection.watch(47_900_000)
  protection.watch(50_000_000, seconds: 59)
  protection.watch(49_499_999)
  protection.watch(50_000_000, seconds: 59)
  expect protection.dark() == [:quarry]
}

test "a street is put back by hand at 49.5 Hz, and not just under it" {
  var protection = Protection()
  protection.watch(47_900_000)
  protection.put_back(:quarry, 49_499_999)
  expect protection.dark() == [:quarry]
  protection.put_back(:quarry, 49_500_000)
  expect protection.dark().is_empty()
}

test "putting a street back starts the minute again, but a lit street or one out of turn doesn't" {
  (street, dark, wait) =
    each((Street.shore, 2, 60), (Street.quarry, 3, 1), (Street.boatyard, 3, 1), (Street.brae, 3, 1))

  var protection = Protection()
  protection.watch(46_900_000)
  protection.watch(50_000_000, seconds: 59)
  protection.put_back(street, 50_000_000)
  protection.watch(50_000_000, seconds: wait - 1)
  expect protection.dark() == Street.all[..dark]
  protection.watch(50_000_000)
  expect protection.dark() == Street.all[..dark - 1]
}
