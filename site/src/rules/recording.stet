// An evening as far as it has been played, with every moment of it kept. Nothing is replayed to go
// back to one, so that takes no longer for all the moves that were made.
import ./causes { Cause }
import ./evenings { Evening }
import ./grid { Grid, Move }
import ./still { Still }

pub type Recording {
  pub readonly grid: Grid,

  // There's one for each second that has begun, taken before any move was made in it.
  stills: List<Still>,

  // There's one for each second that has ended.
  pub readonly causes: List<Cause>,
}
  claim @stills.size == @grid.trace.size + 1 and @causes.size == @grid.trace.size
  // The supply and demand that are drawn for a second account for which way the pitch went in it.
  claim every second, cause in @causes {
    (before, after) = (@stills[second].whole.frequency, @stills[second + 1].whole.frequency)
    (after <= before or cause.supply > cause.demand)
      and (after >= before or cause.supply < cause.demand)
  }
  claim @stills[@causes.size].whole.frequency == @grid.frequency
  claim every second, still in @stills {
    still.whole.trace.size == second and @grid.goes_on_from(still.whole)
  }
  // No move and no later second alters a moment that has been played.
  claim every method {
    every second in 0..=old @grid.second() { @moment(second) == (old self).moment(second) }
  }

// This is the grid as it stood at the start of a second.
pub spec fn Recording.moment(self, second: Int) -> Grid { @stills[second].whole }

pub fn Recording.new(evening: Evening) -> Recording {
  claim result.grid == Grid(evening) and result.moment(0) == result.grid

  grid = Grid(evening)
  Recording { grid, stills: [Still.of(grid)], causes: [] }
}

pub fn Recording.make_move(edit self, move: Move) {
  claim @grid == after_move(old @grid, move) and @causes == old @causes

  @grid.make_move(move)
}

pub fn Recording.run_for_a_second(edit self) {
  require not @grid.is_over()

  claim @grid == after_a_second(old @grid)
  claim @moment(@grid.second()) == @grid
  claim @causes == old @causes + [Cause.of(old @grid)]

  @causes.push(Cause.of(@grid))
  @grid.run_for_a_second()
  @stills.push(Still.of(@grid))
}

pub fn Recording.at(self, second: Int) -> Grid {
  require 0 <= second <= @grid.second()

  claim result == @moment(second) and result.second() == second

  @grid.back_at(@stills[second])
}

// Returns the recording as it was at the start of a second, ready to be played on from there.
pub fn Recording.up_to(self, second: Int) -> Recording {
  require 0 <= second <= @grid.second()

  claim result.grid == @moment(second) and result.causes == @causes[..second]
  claim every earlier in 0..=second { result.moment(earlier) == @moment(earlier) }

  Recording { grid: @at(second), stills: @stills[..second + 1], causes: @causes[..second] }
}

// These two let a claim say that what happens next depends on the grid and the move alone.
pub fn after_move(take grid: Grid, move: Move) -> Grid {
  grid.make_move(move)
  grid
}

pub fn after_a_second(take grid: Grid) -> Grid {
  grid.run_for_a_second()
  grid
}
