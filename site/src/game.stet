// The page's state: which screen is up, the evening that's being played, and the moment that's
// shown.
import ./pace
import ./presses
import ./rules/evenings { Evening }
import ./rules/grid { Order }
import ./rules/session { Session }
import ./saving

// A key or the pointer chooses a moment by this many seconds at a time.
pub const moment_step = 10

pub type Phase = welcome | playing | paused | report

pub var phase = Phase.welcome
pub var session = Session(:monday, is_by_ear: false)
pub live played = @session.current()

// This is the second that a report is looking back at.
pub var moment = evenings.seconds_long
pub live island = if @phase == :report { @played.at(@moment) } else { @played.grid }

pub var is_listening = false

// This counts the breaks in the island's time, so that the sound can tell them from time passing.
pub var jumps = 0

// A tea towel over the meters leaves only the sound to go by.
pub var is_covered = false

// A practice's report is another screen than the real evening's.
task note_each_screen {
  restart on @phase, @session.is_practice()

  presses.note_a_new_screen()
}

pub fn choose(evening: Evening) {
  stop_listening()
  @session = Session(evening, is_by_ear: false)
  @is_covered = false
  @phase = :welcome
}

pub fn begin(is_by_ear: Bool) {
  @session = Session(@island.evening, is_by_ear)
  @is_covered = is_by_ear
  @phase = :playing
}

pub fn pause() {
  if @phase == :playing { @phase = :paused }
}

pub fn resume() {
  if @phase == :paused { @phase = :playing }
}

// A hidden tab gets no frames, so the choir would sing on while the island stood still.
task pause_when_hidden {
  loop {
    await Window.wait_for(["visibilitychange"])
    if not Window.is_visible() {
      pause()
      stop_listening()
    }
  }
}

pub fn move_towel() {
  @is_covered = not @is_covered
  @session.note_a_look()
}

pub fn give(order: Order) {
  if @phase == :playing { @session.obey(order) }
}

pub fn set_gate(percent: Int) { give(:set_gate(percent.clamp(0, 100))) }

pub fn open_gate() { set_gate(@island.hydro.setting + 2) }

pub fn close_gate() { set_gate(@island.hydro.setting - 2) }

task run_the_evening {
  run while @phase == :playing

  await pace.keep_time(() => @session.is_over(), () => @session.run_for_a_second())
  finish()
}

fn finish() {
  @moment = evenings.seconds_long
  show_the_report()
  presses.wait_at_eight()
  if @session.result() is some(latest) { saving.enter(@island.evening, latest) }
}

fn show_the_report() {
  @is_covered = false
  @phase = :report
}

pub fn look_at(second: Int) {
  @moment = second.clamp(0, evenings.seconds_long)
  @jumps += 1
  if @moment == evenings.seconds_long { stop_listening() }
}

pub fn start_listening() {
  if @moment == evenings.seconds_long { look_at(0) }
  @is_listening = true
}

pub fn stop_listening() {
  if @is_listening { @jumps += 1 }
  @is_listening = false
}

task run_the_moment {
  run while @is_listening

  await pace.keep_time(() => @moment == evenings.seconds_long, () => { @moment += 1 })

  // Time has run up to eight o'clock, so this is no jump, and the bell rings.
  @is_listening = false
}

pub fn take_over(is_by_ear: Bool) {
  stop_listening()
  @session.take_over(@moment)
  @is_covered = is_by_ear
  @phase = :playing
}

// The moment is still the one that the practice was taken over at.
pub fn give_up_the_practice() {
  @session.give_up_the_practice()
  show_the_report()
}

pub fn back_to_the_real_evening() {
  @session.back_to_the_real_evening()
  look_at(evenings.seconds_long)
}
