// The real evening, and the practices that are taken over from it once it has ended.
import ./evenings { Evening }
import ./grid { Move }
import ./logbook { Result }
import ./recording { Recording }
import ./verdict { Verdict }

pub type Session {
  pub readonly real: Recording,

  // This is true for as long as the towel has never been lifted in the real evening.
  is_by_ear: Bool,

  // This is the practice that has a report, and then the one that's being played.
  finished: Recording? = none,
  under_way: Recording? = none,
}
  claim if @is_practice() { @real.grid.is_over() }
  claim if @finished is some(it) { it.grid.is_over() and it.grid.evening == @real.grid.evening }
  claim if @under_way is some(it) {
    not it.grid.is_over() and it.grid.evening == @real.grid.evening
  }
  // Once the real evening has ended, nothing alters it, or whether it was played by ear.
  claim every method {
    if old @real.grid.is_over() { @real == old @real and @is_by_ear == old @is_by_ear }
  }
  // Nothing that's done in a practice alters the report that it was taken over from.
  claim every method except [back_to_the_real_evening] {
    @finished == old @finished or (old @under_way is not none and @is_over())
  }

pub fn Session.new(evening: Evening, is_by_ear: Bool) -> Session {
  claim result.current() == Recording(evening) and not result.is_practice()

  Session { real: Recording(evening), is_by_ear }
}

// Returns what's being played, or else what's being reported on.
pub fn Session.current(self) -> read Recording {
  if @under_way is some(practice) { return practice }
  if @finished is some(practice) { return practice }
  @real
}

pub fn Session.is_practice(self) -> Bool { @under_way is not none or @finished is not none }

pub fn Session.is_over(self) -> Bool { @current().grid.is_over() }

pub fn Session.is_all_by_ear(self) -> Bool { @is_by_ear and not @is_practice() }

// Returns what there is to enter in the logbook.
pub fn Session.result(self) -> Result? {
  claim (result is none) == (@is_practice() or not @real.grid.is_over())
  claim if result is some(it) { it.stars == Verdict.of(@real.grid).stars() }

  if @is_practice() or not @is_over() { return none }
  outcome = Verdict.of(@real.grid)
  Result { stars: outcome.stars(), is_by_ear: @is_by_ear, in_tune_percent: outcome.in_tune_percent }
}

pub fn Session.note_the_towel_was_up(edit self) {
  if not @real.grid.is_over() { @is_by_ear = false }
}

// A practice is played by the same rules as the real evening.
pub fn Session.make_move(edit self, move: Move) {
  require not @is_over()

  claim @current().grid == recording.after_move(old @current().grid, move)
  claim @is_practice() == old @is_practice() and @is_by_ear == old @is_by_ear

  if edit @under_way is some(practice) { practice.make_move(move) } else { @real.make_move(move) }
}

pub fn Session.run_for_a_second(edit self) {
  require not @is_over()

  claim @current().grid == recording.after_a_second(old @current().grid)
  claim @is_practice() == old @is_practice()

  if edit @under_way is some(practice) {
    practice.run_for_a_second()
    if practice.grid.is_over() { @finished = @under_way.take() }
  } else {
    @real.run_for_a_second()
  }
}

pub fn Session.take_over(edit self, second: Int) {
  require @is_over() and 0 <= second < evenings.seconds_long

  // Even from seven o'clock it's a practice, and it begins just as that moment was played.
  claim @is_practice() and @current().grid == (old @current()).moment(second)
  claim every earlier in 0..=second {
    @current().moment(earlier) == (old @current()).moment(earlier)
  }

  @under_way = @current().up_to(second)
}

pub fn Session.give_up_the_practice(edit self) {
  claim @under_way is none and @finished == old @finished

  @under_way = none
}

pub fn Session.back_to_the_real_evening(edit self) {
  claim not @is_practice()

  @under_way = none
  @finished = none
}
