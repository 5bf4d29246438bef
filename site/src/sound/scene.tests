import ../rules/running { run_until }

test "a scene has the grid's pitch, and only the appliances that have power" {
  var grid = Grid(:wednesday)
  run_until(edit grid, 200)
  sawing = Scene.of(grid)
  expect sawing.rehearsal == :wednesday and sawing.seconds == 10.0 and sawing.saws == 1

  // The saw has taken 240 kJ, which is 0.24 Hz.
  expect sawing.pitch.is_near(0.9952, 0.0002)

  while grid.is_lit(:boatyard) { grid.run_for_a_second() }
  cut = Scene.of(grid)
  expect (cut.saws, cut.kettles, cut.dark_streets, cut.is_hall_lit) == (0, 4, 2, true)
}

test "Quarry Road's kettles are heard just when it's lit" {
  (gate, dark_streets, kettles) = each((68, 0, 3), (56, 1, 0))
  var grid = Grid(:monday)
  grid.make_move(:set_gate(gate))
  run_until(edit grid, 1200)
  heard = Scene.of(grid)
  expect (heard.dark_streets, heard.kettles, heard.saws) == (dark_streets, kettles, 1)
}

test "the diesel starts slowly, and then turns with the mains" {
  var engine = Diesel(30)
  expect speed_of(engine, 0.96) == 0.0
  engine.start_or_stop()
  expect speed_of(engine, 0.96) == 0.25
  for _ in 0..240 { engine.run_for_a_second() }
  expect speed_of(engine, 0.96) == 0.96
}

test "a stopped diesel is heard to run down" {
  var grid = Grid(:monday)
  grid.make_move(:switch_diesel)
  run_until(edit grid, 120)
  expect Scene.of(grid).diesel_speed == 0.625

  run_until(edit grid, 500)
  grid.make_move(:switch_diesel)
  for share in [0.5, 0.0] {
    for _ in 0..100 { grid.run_for_a_second() }
    expect Scene.of(grid).diesel_speed.is_near(share * F64(grid.frequency) / 50e6, 1e-9)
  }
}

test "a diesel that's started again as it runs down doesn't lose its speed at a stroke" {
  var grid = Grid(:monday)
  grid.make_move(:switch_diesel)
  run_until(edit grid, 500)
  grid.make_move(:switch_diesel)
  grid.make_move(:switch_diesel)
  expect grid.diesel.watts == 40_000
  expect Scene.of(grid).diesel_speed.is_near(F64(grid.frequency) / 50e6, 1e-9)

  // By now it has all but shed its load, and is gathering speed again.
  for _ in 0..160 { grid.run_for_a_second() }
  expect Scene.of(grid).diesel_speed == 0.75
}
