// The loudspeaker, and its mute. soundtrack.stet decides what it plays.
import ./sound/scene { Scene }

// This is a port so that tests can listen in.
pub port Loudspeaker {
  // A browser allows sound only after a click or a key press, so a handler has to call this.
  switch_on()
  play(scene: Scene, is_muted: Bool)
}

pub var is_muted = false

pub fn mute_or_unmute() { @is_muted = not @is_muted }
