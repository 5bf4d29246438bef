import ./outages { Outage }

// Each move is followed by a wait of so many seconds.
type Plan = List<(Move, u8)>

// Returns the moves to make in each second, for ten minutes at the most.
fn by_the_second(plan: Plan) -> List<List<Move>> {
  var seconds: List<List<Move>> = [[]]
  for (move, wait) in plan {
    seconds[seconds.size - 1].push(move)
    seconds.grow_by(wait, [])
  }

  seconds.truncate(600)
  seconds
}

fn Recording.play(edit self, seconds: [List<Move>]) {
  for moves in seconds {
    for move in moves { @make_move(move) }
    @run_for_a_second()
  }
}

test "every moment is the grid as it stood, before that second's moves" (
  evening: Evening,
  plan: Plan,
) {
  seconds = by_the_second(plan)
  var recording = Recording(evening), grid = Grid(evening)
  recording.play(seconds)
  for second, moves in seconds {
    expect recording.at(second) == grid
    for move in moves { grid.make_move(move) }
    grid.run_for_a_second()
  }

  expect recording.grid == grid and recording.at(seconds.size) == grid
}

test "the same moves, made again from any moment, end the same way" (
  evening: Evening,
  plan: Plan,
  pick: u16,
) {
  seconds = by_the_second(plan)
  from = Int(pick) % seconds.size
  var first = Recording(evening)
  first.play(seconds)
  var again = first.up_to(from)
  again.play(seconds[from..])
  expect again.grid == first.grid and again.causes == first.causes
  expect again.at(from / 2) == first.at(from / 2)
}

test "a cut that ended later is still going on at a moment within it" {
  var recording = Recording(:monday)
  recording.play(List.filled(3600, []))
  expect recording.at(978).outages == []
  expect recording.at(979).outages == [Outage { street: :quarry, from: 979 }]

  // The relay's minute of good mains had begun before this moment, and still counts.
  var again = recording.up_to(1520)
  again.play(List.filled(25, []))
  expect again.grid.outages == [Outage { street: :quarry, from: 979, until: 1545 }]
}
