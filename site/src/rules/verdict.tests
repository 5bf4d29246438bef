import ./evenings { Evening }
import ./grid { Move }
import ./running { run_until }

expect [49_499_999, 49_500_000, 50_500_000, 50_500_001].map(tuning)
  == [:flat, :in_tune, :in_tune, :sharp]

expect [25_000_000, 47_194_000, 50_000_000, 50_500_000].map(cents) == [-1200, -100, 0, 17]

test "each goal is met right up to its limit" {
  best = Verdict { in_tune_percent: 80, outage_count: 0, clock_error_ms: each(-5000, 5000) }
  expect best.stars() == 3
  expect not Verdict { ..best, in_tune_percent: 79 }.meets(:choir)
  expect not Verdict { ..best, outage_count: 1 }.meets(:lights)
  expect not Verdict { ..best, clock_error_ms: each(-5020, 5020) }.meets(:clock)
}

// These keepers touch the gate once in a second and a half of the player's time. One goes only by
// the pitch and the clock, and the other can see the demand too.
type Keeper = by_ear | by_meter

// The plan has the minutes at which to work the other controls.
fn Keeper.play(self, evening: Evening, plan: [(Int, Move)]) -> Verdict {
  var grid = Grid(evening), last_heard = grid.frequency
  while not grid.is_over() {
    for (minute, move) in plan {
      if grid.second() == minute * 60 { grid.make_move(move) }
    }

    if grid.second() % 30 == 0 {
      aim = mains.nominal - (grid.clock_error_ms() * 50).clamp(-300_000, 300_000)
      balanced = match self {
        :by_ear => grid.hydro.setting + (last_heard - grid.frequency) / 45_000
        :by_meter => (grid.demand() - grid.diesel.watts) / 1000
      }

      grid.make_move(:set_gate((balanced + (aim - grid.frequency) / 120_000).clamp(0, 100)))
      last_heard = grid.frequency
    }

    grid.run_for_a_second()
  }

  Verdict.of(grid)
}

test "three stars can be won on every evening" {
  expect Keeper.by_ear.play(:monday, [(40, :switch_heaters), (45, :switch_heaters)]).stars() == 3
  expect Keeper.by_ear.play(:wednesday, [(19, :switch_diesel), (38, :switch_diesel)]).stars() == 3
  expect Keeper.by_meter.play(:saturday, [
    (20, :switch_diesel), (27, :switch_heaters), (30, :switch_heaters),
  ]).stars() == 3
}

test "the later evenings lose streets without the diesel" {
  expect not Keeper.by_meter.play(each(Evening.wednesday, Evening.saturday), []).meets(:lights)
}

test "doing nothing earns nothing" {
  var grid = Grid(each(Evening.all))
  run_until(edit grid, 3600)
  expect Verdict.of(grid).stars() == 0
}
