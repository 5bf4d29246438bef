fn Grid.run_until(edit self, second: Int) {
  while @second() < second { @run_for_a_second() }
}

test "every evening begins in balance" {
  var grid = Grid(each(Evening.all))
  grid.run_until(179)
  expect grid.supply() == 56_000 and grid.demand() == 56_000
  expect grid.frequency == 50_000_000 and grid.clock_error_ms() == 0
}

test "the first kettle pulls the pitch down, and the clock falls behind" {
  var grid = Grid(:monday)
  grid.run_until(241)
  expect grid.running(:kettle, :shore) == 1 and grid.running(:kettle, :brae) == 0
  expect grid.frequency == 49_998_000
  grid.run_until(500)
  expect grid.clock_error_ms() < -2000
}

test "postponing the heaters, or running the diesel, sends the pitch up" {
  var grid = Grid(:monday)
  grid.obey(each(Order.switch_heaters, Order.switch_diesel))
  grid.run_until(400)
  expect grid.frequency > 51_000_000
}

test "with the gate shut the streets go out one by one, and the clock still counts" {
  var grid = Grid(:monday), cut = List<Street>()
  grid.obey(:set_gate(0))
  while not grid.is_over() {
    grid.run_for_a_second()
    cut.append(
      Street.all.reversed().filter(street => not grid.is_lit(street) and not cut.has(street))
    )
  }

  expect cut == [:quarry, :boatyard, :shore, :brae, :hall]
  expect grid.clock.cycles() == grid.trace.sum() / 1_000_000
}

test "no run of orders stops an evening short" (evening: Evening, orders: List<(Order, u8)>) {
  var grid = Grid(evening)
  for (order, seconds) in orders {
    grid.obey(order)
    grid.run_until(min(grid.second() + seconds, 3600))
    expect grid.supply() >= 0 and grid.demand() > 0
  }
}

test "the log has an outage for just the seconds that a street was dark" {
  var grid = Grid(:monday), dark = List<(Int, Street)>()
  while not grid.is_over() {
    grid.obey(:set_gate(if grid.second() % 900 < 300 { 10 } else { 75 }))
    grid.run_for_a_second()
    for street in Street.all {
      if not grid.is_lit(street) { dark.push((grid.second(), street)) }
    }
  }

  var logged = List<(Int, Street)>()
  for outage in grid.outages {
    for second in outage.from..(outage.until else 3601) { logged.push((second, outage.street)) }
  }

  expect grid.outages.count(outage => outage.street == :quarry) > 1
  expect logged.sorted_by(((second, street)) => (second, Int(street))) == dark
}
