// What the tests that run a grid share.
import ./grid { Grid }

pub fn run_until(edit grid: Grid, second: Int) {
  while grid.second() < second { grid.run_for_a_second() }
}
