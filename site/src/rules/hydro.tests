fn Hydro.run(edit self, seconds: Int) {
  for _ in 0..seconds { @run_for_a_second() }
}

test "the gate takes two seconds for each percent, and stops where it was set" {
  var hydro = Hydro(50, 100)
  hydro.set_gate(60)
  expect hydro.watts() == 50_000
  hydro.run(10)
  expect hydro.watts() == 55_000
  hydro.run(100)
  expect hydro.watts() == 60_000
  hydro.set_gate(0)
  hydro.run(20)
  expect hydro.watts() == 50_000
}

test "an empty pond leaves only the stream, and fills again behind a closed gate" {
  // A tenth of the pond is 6 kWh, which lasts six minutes at 60 kW more than the stream brings.
  var hydro = Hydro(90, 10)
  hydro.run(359)
  expect hydro.watts() == 90_000 and hydro.pond_percent() == 1 and not hydro.is_starved()
  hydro.run(1)
  expect hydro.watts() == 30_000 and hydro.pond_percent() == 0 and hydro.is_starved()
  hydro.set_gate(0)
  hydro.run(870)
  expect hydro.pond_percent() == 10
}

test "a full pond spills" {
  var hydro = Hydro(0, 100)
  hydro.run(600)
  expect hydro.pond_percent() == 100
}
