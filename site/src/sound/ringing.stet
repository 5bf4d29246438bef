// Anything that's struck and left to ring, as a sum of fading sine waves.
import math { tau }

const damped_seconds = 0.06
const inaudible = 0.0001

// A wave is a point that spirals in toward the origin, which needs no sine for each sample.
type Wave { x: F64, y: F64, cos: F64, sin: F64, fade_seconds: F64, held_for: F64 }

pub type Ringing { step: F64, waves: List<Wave> }

pub fn Ringing.new(step: F64) -> Ringing { Ringing { step, waves: [] } }

// A damper falls on the wave after `held_for` seconds.
pub fn Ringing.strike(edit self, hertz: F64, level: F64, fade_seconds: F64, held_for: F64 = 60.0) {
  if hertz * @step >= 0.5 { return }
  angle = tau * hertz * @step
  @waves.push(Wave { x: level, y: 0.0, cos: angle.cos(), sin: angle.sin(), fade_seconds, held_for })
}

pub fn Ringing.damp(edit self) {
  for edit wave in @waves { wave.held_for = 0.0 }
}

pub fn Ringing.ring(edit self, edit mix: [F64]) {
  for edit wave in @waves { wave.ring(edit mix, @step) }
  @waves.retain(wave => wave.x.abs() + wave.y.abs() > inaudible)
}

fn Wave.ring(edit self, edit mix: [F64], step: F64) {
  kept = 1.0 - step / if @held_for > 0.0 { @fade_seconds } else { damped_seconds }
  (cos, sin) = (@cos * kept, @sin * kept)
  var x = @x, y = @y
  for edit sample in mix {
    next_x = x * cos - y * sin
    y = x * sin + y * cos
    x = next_x
    sample += y
  }

  @x = x
  @y = y
  @held_for -= F64(mix.size) * step
}
