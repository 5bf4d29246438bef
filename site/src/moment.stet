// The moment that a report is looking back at, and listening on from there.
import ./pace
import ./rules/evenings
import ./speaker { Loudspeaker }

// A key or the pointer chooses a moment by this many seconds at a time.
pub const step = 10

pub var second = evenings.seconds_long
pub var is_listening = false

// This counts the breaks in the island's time, so that the sound can tell them from time passing.
// At a jump, the synthesizer damps the piano, and strikes no breaker or bell.
pub var jumps = 0

// Play has run up to eight o'clock, so this is no jump, and the bell rings.
pub fn arrive_at_eight() { @second = evenings.seconds_long }

pub fn look_at(chosen: Int) {
  @second = chosen.clamp(0, evenings.seconds_long)
  @jumps += 1
  if @second == evenings.seconds_long { stop_listening() }
}

pub fn listen_or_stop() {
  Loudspeaker.switch_on()
  if @is_listening { stop_listening() } else { start_listening() }
}

fn start_listening() {
  if @second == evenings.seconds_long { look_at(0) }
  @is_listening = true
}

// This breaks the music off. It counts as a jump so that the piano is damped, where it would
// otherwise ring on to the end of its chord.
pub fn stop_listening() {
  if @is_listening { @jumps += 1 }
  @is_listening = false
}

task listen_on {
  run while @is_listening

  await pace.keep_time(() => @second == evenings.seconds_long, () => { @second += 1 })

  // Time has run up to eight o'clock here too, so this isn't left to stop_listening.
  @is_listening = false
}
