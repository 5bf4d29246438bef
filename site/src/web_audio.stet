// The real loudspeaker, which keeps the synthesizer on the browser's audio thread.
import browser
import sound
import ./sound/scene { Scene }
import ./sound/synth { Synth }
import ./speaker { Loudspeaker }

var audio: AudioContext? = none
var wanted = (Scene {}, false)

// A browser that can't run the synthesizer never will, but one that refuses may relent.
var is_unsupported = false
var is_refused = false
pub live has_failed = @is_unsupported or @is_refused

pub data WebAudio {}

pub WebAudio is Loudspeaker {
  fn switch_on(self) { wake() }

  fn play(self, scene: Scene, is_muted: Bool) { ask_for(scene, is_muted) }
}

fn ask_for(scene: Scene, is_muted: Bool) { @wanted = (scene, is_muted) }

action wake() {
  restart if running

  if @audio is none and window.supports("AudioContext") { @audio = AudioContext() }
  context = @audio else {
    @is_unsupported = true
    return
  }

  await context.resume() catch _ {
    @is_refused = true
    return
  }

  @is_refused = false
}

task run_the_synth {
  run while @audio is not none

  context = @audio else return
  rate = context.sample_rate
  var (node, kept) = await sound.keep(context, () => Synth(rate), Synth.fill, channels: 2) else {
    @is_unsupported = true
    return
  }

  volume = GainNode(context, gain: 0.0)
  node.connect(volume)
  volume.connect(context.destination)
  loop {
    (latest, is_muted) = @wanted
    volume.gain.set_target_at_time(if is_muted { 0.0 } else { 1.0 }, context.current_time, 0.02)
    await kept.run((edit it) => it.follow(latest))
    await until @wanted != (latest, is_muted)
  }
}
