test "a scene has the grid's pitch, and only the appliances that have power" {
  var grid = Grid(:wednesday)
  while grid.second() < 200 { grid.run_for_a_second() }
  sawing = Scene.of(grid)
  expect sawing.rehearsal == :wednesday and sawing.seconds == 10.0 and sawing.saws == 1

  // The saw has taken 240 kJ, which is 0.24 Hz.
  expect sawing.pitch.is_near(0.9952, 0.0002)

  while grid.is_lit(:boatyard) { grid.run_for_a_second() }
  cut = Scene.of(grid)
  expect (cut.saws, cut.kettles, cut.dark_streets, cut.is_hall_lit) == (0, 4, 2, true)
}
