// The welcome's samples, which can be heard before playing to learn what a mistake sounds like.
import ./speaker { Loudspeaker }

pub table Sample | label: Str         | frequency: Int {
  flat           | "Too little power" | 48_500_000
  in_tune        | "Just right"       | 50_000_000
  sharp          | "Too much"         | 51_500_000
}

// This is none on every other screen, since beginning an evening stops it.
pub var playing: Sample? = none

pub fn start_or_stop(chosen: Sample) {
  Loudspeaker.switch_on()
  @playing = if @playing == chosen { none } else { chosen }
}

pub fn stop() { @playing = none }
