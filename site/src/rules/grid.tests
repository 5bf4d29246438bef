import ./running { run_until }

test "every evening begins in balance" {
  var grid = Grid(each(Evening.all))
  run_until(edit grid, 179)
  expect grid.supply() == 56_000 and grid.demand() == 56_000
  expect grid.frequency == 50_000_000 and grid.clock_error_ms() == 0
}

test "the first kettle pulls the pitch down, and the clock falls behind" {
  var grid = Grid(:monday)
  run_until(edit grid, 241)
  expect grid.running(:kettle, :shore) == 1 and grid.running(:kettle, :brae) == 0
  expect grid.frequency == 49_998_000
  run_until(edit grid, 500)
  expect grid.clock_error_ms() < -2000
}

test "postponing the heaters, or running the diesel, sends the pitch up" {
  var grid = Grid(:monday)
  grid.make_move(each(Move.switch_heaters, Move.switch_diesel))
  run_until(edit grid, 400)
  expect grid.frequency > 51_000_000
}

test "with the gate shut the streets go out one by one, and the clock still counts" {
  var grid = Grid(:monday), cut = List<Street>()
  grid.make_move(:set_gate(0))
  while not grid.is_over() {
    grid.run_for_a_second()
    cut.append(
      Street.all.reversed().filter(street => not grid.is_lit(street) and not cut.has(street))
    )
  }

  expect cut == [:quarry, :boatyard, :shore, :brae, :hall]
  expect grid.clock.cycles() == grid.trace.sum() / 1_000_000
}

test "no run of moves stops an evening short" (evening: Evening, moves: List<(Move, u8)>) {
  var grid = Grid(evening)
  for (move, seconds) in moves {
    grid.make_move(move)
    run_until(edit grid, min(grid.second() + seconds, 3600))
    expect grid.supply() >= 0 and grid.demand() > 0
  }
}

test "the log has an outage for just the seconds that a street was dark" {
  var grid = Grid(:monday), dark = List<(Int, Street)>()
  while not grid.is_over() {
    grid.make_move(:set_gate(if grid.second() % 900 < 300 { 10 } else { 75 }))
    grid.run_for_a_second()
    for street in Street.all {
      if not grid.is_lit(street) { dark.push((grid.second(), street)) }
    }
  }

  var logged = List<(Int, Street)>()
  for outage in grid.outages {
    for second in outage.from..(outage.until else 3601) { logged.push((second, outage.street)) }
  }

  expect grid.outages.count(outage => outage.street == :quarry) > 1
  expect logged.sorted_by(((second, street)) => (second, Int(street))) == dark
}

// Returns when each cut ended, of those that ended in this span.
fn Grid.returns(self, from: Int, to: Int) -> List<(Street, Int)> {
  ended = @outages.filter_map(it => it.until.map(second => (it.street, second)))
  ended.filter(((_, second)) => from <= second <= to).sorted_by(((_, second)) => second)
}

test "a street that's put back draws from that second, and can be cut off again" {
  var grid = Grid(:monday)
  run_until(edit grid, 1500)
  before = copy grid
  grid.make_move(:put_back(:quarry))
  expect grid.is_lit(:quarry) and grid.frequency == before.frequency
  expect grid.demand() == mains.drawn_at(grid.frequency, 56_000)
  expect grid.outages == [Outage { street: :quarry, from: 979, until: 1500 }]
  run_until(edit grid, 3600)
  expect grid.outages[1].street == :quarry and grid.outages[1].from == 1799
  expect grid.outages.size == 7 and grid.clock_error_ms() == -69_060
}

test "a lit street, low mains or a street out of turn leaves the evening as it would have been" {
  (second, street) = each(
    (120, Street.quarry),
    (1480, Street.quarry),
    (2760, Street.quarry),
    (2760, Street.shore),
    (2760, Street.hall),
  )

  var grid = Grid(:monday), idle = Grid(:monday)
  run_until(edit grid, second)
  grid.make_move(:put_back(street))
  run_until(edit grid, 3600)
  run_until(edit idle, 3600)
  expect grid == idle and idle.clock_error_ms() == -67_560
  expect idle.returns(0, 1800) == [(:quarry, 1545)]
}

test "the streets that are left come back a minute apart, from the last one that was put back" {
  var grid = Grid(:monday)
  run_until(edit grid, 2760)
  grid.make_move(:put_back(:brae))
  var both = copy grid
  run_until(edit grid, 3600)
  expect grid.returns(2700, 3000)
    == [(:brae, 2760), (:shore, 2820), (:boatyard, 2880), (:quarry, 2940)]
  expect grid.outages.size == 7 and grid.clock_error_ms() == -79_080

  run_until(edit both, 2790)
  both.make_move(:put_back(:shore))
  run_until(edit both, 3600)
  expect both.returns(2700, 3000)
    == [(:brae, 2760), (:shore, 2790), (:boatyard, 2850), (:quarry, 2910)]
  expect both.outages.size == 7 and both.clock_error_ms() == -82_660
}

test "every street can be put back within one second, and each cut still counts" {
  var grid = Grid(:monday)
  grid.make_move(:set_gate(0))
  run_until(edit grid, 600)
  grid.make_move(:set_gate(100))
  while grid.frequency < 49_500_000 { grid.run_for_a_second() }
  for street in reverse Street.all { grid.make_move(:put_back(street)) }
  expect Street.all.all(street => grid.is_lit(street))
  expect grid.outages.map(it => it.until) == List.filled(5, some(grid.second()))
}

// This is a plain model of the relays, with a stack of the cuts that haven't ended.
type Relays { log: List<Outage> = [], open: List<Int> = [], good_seconds: Int = 0 }

fn Relays.close_the_last(edit self, second: Int) {
  last = @open.pop() else panic("no street is dark")
  @log[last].until = second
  @good_seconds = 0
}

fn Relays.put_back(edit self, street: Street, frequency: Int, second: Int) {
  last = @open.last() else return
  if @log[last].street == street and frequency >= 49_500_000 { @close_the_last(second) }
}

fn Relays.watch(edit self, frequency: Int, second: Int) {
  for street in Street.all {
    if frequency < street.cut_below and @is_lit(street) {
      @open.push(@log.size)
      @log.push(Outage { street, from: second })
    }
  }

  @good_seconds = if frequency >= 49_500_000 and @open.size > 0 { @good_seconds + 1 } else { 0 }
  if @good_seconds == 60 { @close_the_last(second) }
}

fn Relays.is_lit(self, street: Street) -> Bool { @open.all(at => @log[at].street != street) }

test "the streets and the log match a plain model, whichever are put back and when" (
  evening: Evening,
  presses: List<(Street, u8)>,
) {
  var grid = Grid(evening), relays = Relays {}, made = 0, due = 0
  while grid.second() < 1800 {
    // The gate swings, so that there are many dips and recoveries for the presses to fall in.
    grid.make_move(:set_gate(if grid.second() % 600 < 250 { 0 } else { 100 }))
    if grid.second() == due and not presses.is_empty() {
      (street, wait) = presses[made % presses.size]
      grid.make_move(:put_back(street))
      relays.put_back(street, grid.frequency, grid.second())
      made += 1
      due += 1 + Int(wait) % 20
    }

    grid.run_for_a_second()
    relays.watch(grid.frequency, grid.second())
    expect Street.all.all(street => grid.is_lit(street) == relays.is_lit(street))
  }

  expect grid.outages == relays.log and relays.log.any(it => it.until is not none)
}

// The figures are from the program as it was before streets could be put back.
test "a busy evening in which nothing is put back ends exactly as it used to" {
  (evening, microcycles, cuts, dark_seconds) = each(
    (Evening.monday, 191_573_367_449, 13, 6216),
    (Evening.wednesday, 185_597_068_650, 14, 7231),
    (Evening.saturday, 185_438_141_407, 12, 6127),
  )

  var grid = Grid(evening)
  for second in 0..3600 {
    if second % 300 == 0 { grid.make_move(:set_gate(second * 7 % 101)) }
    if second % 700 == 0 { grid.make_move(:switch_diesel) }
    if second % 450 == 0 { grid.make_move(:switch_heaters) }
    grid.run_for_a_second()
  }

  expect grid.clock.microcycles == microcycles and grid.outages.size == cuts
  expect grid.outages.sum(it => (it.until else 3600) - it.from) == dark_seconds
}
