// How the choir sounds at a given frequency, and how a whole evening is judged.
import ./grid { Grid, Move }
import ./mains
import ./recording

// Half a hertz is about a sixth of a semitone.
pub const in_tune_within = 500_000

pub const in_tune_goal_percent = 80
pub const clock_goal_ms = 5000

pub type Tuning = flat | in_tune | sharp

pub fn tuning(frequency: Int) -> Tuning {
  if frequency < mains.nominal - in_tune_within { return :flat }
  if frequency > mains.nominal + in_tune_within { :sharp } else { :in_tune }
}

// Returns how far the choir is above the piano, in hundredths of a semitone.
pub fn cents(frequency: Int) -> Int {
  (1200.0 * (F64(frequency) / F64(mains.nominal)).log2()).round().to_int_clamped(-9999, 9999)
}

pub data Verdict { in_tune_percent: Int, outage_count: Int, clock_error_ms: Int }

// Judges as much of the evening as has been played.
pub fn Verdict.of(grid: Grid) -> Verdict {
  // Each star is won by just the evenings that earn it. The share in tune is judged exactly, and
  // the clock by what it shows, which leaves out a cycle that isn't finished.
  spec seconds_in_tune = grid.trace.count(frequency => 49_500_000 <= frequency <= 50_500_000)
  claim result.meets(:choir) == (seconds_in_tune * 100 >= grid.trace.size * 80)
  claim result.meets(:lights) == grid.outages.is_empty()
  claim result.meets(:clock) == (-5000 <= grid.clock_error_ms() <= 5000)

  in_tune = grid.trace.count(frequency => tuning(frequency) == :in_tune)
  Verdict {
    in_tune_percent: if grid.second() == 0 { 100 } else { in_tune * 100 / grid.second() },
    outage_count: grid.outages.size,
    clock_error_ms: grid.clock_error_ms(),
  }
}

// Each goal that's met earns a star.
pub type Goal = choir | lights | clock

pub fn Verdict.meets(self, goal: Goal) -> Bool {
  match goal {
    :choir => @in_tune_percent >= in_tune_goal_percent
    :lights => @outage_count == 0
    :clock => @clock_error_ms.abs() <= clock_goal_ms
  }
}

pub fn Verdict.stars(self) -> Int { Goal.all.count(goal => @meets(goal)) }

// No move, not even putting a street back, takes a cut off the report or wins the lights' star.
pub proof fn no_move_makes_up_for_a_cut(grid: Grid, move: Move) {
  spec after = Verdict.of(recording.after_move(grid, move))
  claim after.outage_count == Verdict.of(grid).outage_count
  claim after.meets(:lights) == Verdict.of(grid).meets(:lights)
}
