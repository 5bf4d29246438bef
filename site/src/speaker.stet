// Decides what's to be heard, and sends that to the loudspeaker.
import ./game
import ./moment
import ./sound/scene { Scene }

// This is a port so that tests can listen in.
pub port Loudspeaker {
  // A browser allows sound only after a click or a key press, so a handler has to call this.
  switch_on()
  play(scene: Scene, is_muted: Bool)
}

// These can be heard before playing, to learn what a mistake sounds like.
pub table Sample | label: Str         | pitch: F64 {
  flat           | "Too little power" | 0.97
  in_tune        | "Just right"       | 1.0
  sharp          | "Too much"         | 1.03
}

pub var sample: Sample? = none
pub var is_muted = false

// This is what's going on in the hall. A report shows it whether or not it's being listened to.
pub live seen = match game.phase {
  :welcome if @sample is some(chosen) => Scene {
    rehearsal: game.island.evening,
    pitch: chosen.pitch,
    is_hall_lit: true,
  }
  :welcome | :paused => Scene {}
  :playing | :report => Scene.of(game.island)
}

live is_quiet = game.phase == :report and not moment.is_listening

live heard = Scene {
  ..if @is_quiet { Scene { is_over: @seen.is_over } } else { @seen },
  jumps: moment.jumps,
}

pub fn start_or_stop(chosen: Sample) {
  Loudspeaker.switch_on()
  @sample = if @sample == chosen { none } else { chosen }
}

pub fn stop_sample() { @sample = none }

// A phone may have stopped the sound while the page was out of sight.
pub fn carry_on() {
  Loudspeaker.switch_on()
  game.resume()
}

pub fn listen_or_stop() {
  Loudspeaker.switch_on()
  if moment.is_listening { moment.stop_listening() } else { moment.start_listening() }
}

pub fn mute_or_unmute() { @is_muted = not @is_muted }

task send_changes {
  restart on @heard, @is_muted

  Loudspeaker.play(@heard, @is_muted)
}
