test "a scene has the grid's pitch, and only the appliances that have power" {
  var grid = Grid(:wednesday)
  while grid.second() < 200 { grid.run_for_a_second() }
  sawing = Scene.of(grid)
  expect sawing.rehearsal == :wednesday and sawing.seconds == 10.0 and sawing.saws == 1

  // The saw has taken 240 kJ, which is 0.24 Hz.
  expect sawing.pitch.is_near(0.9952, 0.0002)

  while grid.is_lit(:boatyard) { grid.run_for_a_second() }
  cut = Scene.of(grid)
  expect (cut.saws, cut.kettles, cut.dark_streets, cut.is_hall_lit) == (0, 4, 2, true)
}

test "the diesel starts slowly, and then turns with the mains" {
  var engine = Diesel(30)
  expect speed_of(engine, 0.96) == 0.0
  engine.start_or_stop()
  expect speed_of(engine, 0.96) == 0.25
  for _ in 0..240 { engine.run_for_a_second() }
  expect speed_of(engine, 0.96) == 0.96
}
