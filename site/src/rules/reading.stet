// The town clock's error as it stood at the latest ten-minute mark. That's often enough to know
// whether there's time to win back, and too seldom to steer by.
import ./grid { Grid }
import ./mains { TownClock }

const seconds_apart = 600

pub data Reading { second: Int, error_ms: Int }

pub fn Reading.of(grid: Grid) -> Reading {
  claim never panics

  // It names the latest mark, and counts just the cycles that had been generated by then.
  claim result.second % 600 == 0 and result.second <= grid.second() < result.second + 600
  claim result.error_ms
    == (grid.trace[..result.second].sum().floor_div(1_000_000) - 50 * result.second) * 20

  second = grid.second() / seconds_apart * seconds_apart
  var clock = TownClock()
  for frequency in grid.trace[..second] { clock.run_for_a_second(frequency) }
  Reading { second, error_ms: clock.shown_ms() - second * 1000 }
}

// At a mark, the reading is the very figure that someone with the meters sees.
pub proof fn is_the_running_figure_at_a_mark(grid: Grid) {
  claim if grid.second() % 600 == 0 {
    Reading.of(grid) == Reading { second: grid.second(), error_ms: grid.clock_error_ms() }
  }
}

// Until the next mark it gives nothing away, however the mains go on from here.
pub proof fn holds_between_marks(earlier: Grid, later: Grid) {
  require earlier.second() <= later.second() and later.trace[..earlier.second()] == earlier.trace
  require earlier.second() / 600 == later.second() / 600

  claim Reading.of(later) == Reading.of(earlier)
}
