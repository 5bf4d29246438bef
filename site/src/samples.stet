// The welcome's samples, which can be heard before playing to learn what a mistake sounds like.
import ./speaker { Loudspeaker }

pub table Sample | label: Str         | pitch: F64 {
  flat           | "Too little power" | 0.97
  in_tune        | "Just right"       | 1.0
  sharp          | "Too much"         | 1.03
}

// This is none on every other screen, since beginning an evening stops it.
pub var playing: Sample? = none

pub fn start_or_stop(chosen: Sample) {
  Loudspeaker.switch_on()
  @playing = if @playing == chosen { none } else { chosen }
}

pub fn stop() { @playing = none }
