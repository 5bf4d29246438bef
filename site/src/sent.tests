// What the page has sent to the loudspeaker, for a test whose loudspeaker is playing.Silence.
import ./sound/scene { Scene }
import ./speaker { Loudspeaker }

pub fn scenes() -> List<Scene> { Loudspeaker.play.calls.map(call => call.args.scene) }

pub fn latest() -> Scene {
  Loudspeaker.play.calls.last()?.args.scene else panic("nothing was sent")
}

pub fn is_muted() -> Bool {
  Loudspeaker.play.calls.last()?.args.is_muted else panic("nothing was sent")
}

pub fn is_quiet() -> Bool { Scene { ..latest(), jumps: 0, is_over: false } == Scene {} }

pub fn times_switched_on() -> Int { Loudspeaker.switch_on.calls.size }

// Returns what the synthesizer is to strike for the scenes after the first `from`.
pub fn struck_since(from: Int) -> List<Text> {
  all = scenes()
  var struck = List<Text>()
  for i in from..all.size {
    if all[i].sounds_a_breaker_after(all[i - 1]) {
      struck.push("breaker at {((all[i].seconds else 0.0) * 20.0).to_fixed(0)}")
    }

    if all[i].rings_the_bell_after(all[i - 1]) { struck.push("bell") }
  }

  struck
}

pub fn has_just_rung_the_bell() -> Bool { struck_since(scenes().size - 1).has("bell") }
