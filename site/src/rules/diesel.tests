fn Diesel.run(edit self, seconds: Int) {
  for _ in 0..seconds { @run_for_a_second() }
}

fn started(fuel_minutes: u8) -> Diesel {
  var diesel = Diesel(fuel_minutes)
  diesel.start_or_stop()
  diesel
}

test "it gives nothing for four minutes, and then takes up its load slowly" {
  var diesel = started(30)
  diesel.run(240)
  expect diesel.watts == 0 and diesel.engine == :running
  diesel.run(100)
  expect diesel.watts == 20_000
  diesel.run(260)
  expect diesel.watts == 40_000 and diesel.fuel_seconds == 20 * 60
}

test "stopping it saves fuel, and loses the warm-up" {
  var diesel = started(30)
  diesel.run(120)
  diesel.start_or_stop()
  diesel.run(600)
  diesel.start_or_stop()
  expect diesel.engine == :warming(240) and diesel.fuel_seconds == 28 * 60
}

test "it runs down when the tank is empty, and won't start again" {
  var diesel = started(10)
  diesel.run(700)
  expect not diesel.is_on() and diesel.watts == 20_000
  diesel.start_or_stop()
  diesel.run(100)
  expect not diesel.is_on() and diesel.watts == 0
}
