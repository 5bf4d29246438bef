// Decides what's to be heard, and sends that to the loudspeaker.
import ./game
import ./moment
import ./samples
import ./sound/scene { Scene }
import ./speaker { Loudspeaker }

// This is what's going on in the hall. A report shows it whether or not it's being listened to.
pub live seen = match game.phase {
  :welcome if samples.playing is some(sample) => Scene {
    rehearsal: game.island.evening,
    pitch: scene.pitch_of(sample.frequency),
    is_hall_lit: true,
  }
  :welcome | :paused => Scene {}
  :playing | :report => Scene.of(game.island)
}

live is_quiet = game.phase == :report and not moment.is_listening

live heard = Scene {
  ..if @is_quiet { Scene { is_over: @seen.is_over } } else { @seen },
  jumps: moment.jumps,
}

task send_changes {
  restart on @heard, speaker.is_muted

  Loudspeaker.play(@heard, speaker.is_muted)
}
