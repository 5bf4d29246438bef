// Which screen is up and what's being played, and every way from one screen to another.
import ./moment
import ./pace
import ./presses
import ./rules/evenings { Evening }
import ./rules/grid { Move }
import ./rules/session { Session }
import ./samples
import ./saving
import ./speaker { Loudspeaker }
import ./towel

pub type Phase = welcome | playing | paused | report

pub var phase = Phase.welcome
pub var session = Session(:monday, is_by_ear: false)
pub live played = @session.current()
pub live island = if @phase == :report { @played.at(moment.second) } else { @played.grid }

// A practice's report is another screen than the real evening's.
task note_each_screen {
  restart on @phase, @session.is_practice()

  presses.note_a_new_screen()
}

pub fn choose(evening: Evening) {
  moment.stop_listening()
  @session = Session(evening, is_by_ear: false)
  towel.lift()
  @phase = :welcome
}

pub fn begin(is_towel_down: Bool) {
  samples.stop()
  @session = Session(@island.evening, is_by_ear: is_towel_down)
  start_play(is_towel_down)
}

pub fn take_over(is_towel_down: Bool) {
  moment.stop_listening()
  @session.take_over(moment.second)
  start_play(is_towel_down)
}

fn start_play(is_towel_down: Bool) {
  Loudspeaker.switch_on()
  if is_towel_down { towel.lower() } else { towel.lift() }
  @phase = :playing
  Window.scroll_to("top")
}

pub fn lift_or_lower_the_towel() {
  if towel.is_down { towel.lift() } else { towel.lower() }

  // Whichever way it has gone, it has been up.
  @session.note_the_towel_was_up()
}

pub fn make_move(move: Move) {
  if @phase == :playing { @session.make_move(move) }
}

pub fn set_gate(percent: Int) { make_move(:set_gate(percent.clamp(0, 100))) }

pub fn open_gate() { set_gate(@island.hydro.setting + 2) }

pub fn close_gate() { set_gate(@island.hydro.setting - 2) }

pub fn pause() {
  if @phase == :playing { @phase = :paused }
}

pub fn carry_on() {
  // A phone may have stopped the sound while the page was out of sight.
  Loudspeaker.switch_on()
  if @phase == :paused { @phase = :playing }
}

// A hidden tab gets no frames, so the choir would sing on while the island stood still.
task pause_when_hidden {
  loop {
    await Window.wait_for(["visibilitychange"])
    if not Window.is_visible() {
      pause()
      moment.stop_listening()
    }
  }
}

task run_the_evening {
  run while @phase == :playing

  await pace.keep_time(() => @session.is_over(), () => @session.run_for_a_second())
  finish()
}

fn finish() {
  moment.arrive_at_eight()
  show_the_report()
  presses.wait_at_eight()
  if @session.result() is some(latest) { saving.enter(@island.evening, latest) }
}

fn show_the_report() {
  towel.lift()
  @phase = :report
}

// The moment is still the one that the practice was taken over at.
pub fn give_up_the_practice() {
  @session.give_up_the_practice()
  show_the_report()
}

pub fn back_to_the_real_evening() {
  @session.back_to_the_real_evening()
  moment.look_at(evenings.seconds_long)
}
