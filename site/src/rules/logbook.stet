// The best result for each evening.
import json { Json }
import ./evenings { Evening }

pub data Result { stars: Int, is_by_ear: Bool, in_tune_percent: Int }
  where 0 <= stars <= 3 and 0 <= in_tune_percent <= 100

pub Result is Json

// More stars come first, then playing by ear, and then the time in tune.
fn Result.rank(self) -> (Int, Bool, Int) { (@stars, @is_by_ear, @in_tune_percent) }

// The keys are the evenings' names.
pub data Logbook { best: Map<Text, Result> = Map() }

pub Logbook is Json

pub fn Logbook.best_for(self, evening: Evening) -> Result? { @best.get(evening.name) }

pub fn Logbook.enter(edit self, evening: Evening, latest: Result) {
  // Playing again never costs a star.
  claim every name, before in old @best {
    @best.get(name) is some(after) and after.stars >= before.stars
  }

  // The stars that were just won are kept, and under their own evening alone.
  claim @best_for(evening) is some(kept) and kept.stars >= latest.stars
  claim @best_for(evening) == latest or @best_for(evening) == (old self).best_for(evening)
  claim every other: Evening {
    other == evening or @best_for(other) == (old self).best_for(other)
  }

  if @best_for(evening) is some(best) and best.rank() >= latest.rank() { return }
  @best[evening.name] = latest
}
