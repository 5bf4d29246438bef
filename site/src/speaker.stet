// Decides what's to be heard, and sends that to the loudspeaker.
import ./game
import ./sound/scene { Scene }

// This is a port so that tests can listen in.
pub port Loudspeaker {
  // A browser allows sound only after a click or a key press, so a handler has to call this.
  switch_on()
  play(scene: Scene, is_muted: Bool)
}

pub var is_muted = false

pub live heard = if game.phase == :welcome { Scene {} } else { Scene.of(game.island) }

pub fn mute_or_unmute() { @is_muted = not @is_muted }

task send_changes {
  restart on @heard, @is_muted

  Loudspeaker.play(@heard, @is_muted)
}
