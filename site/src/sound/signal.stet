// The small parts that the instruments are made of. A `step` is the length of a sample in seconds.
import math { pi, tau }

pub type Oscillator { phase: F64 }

pub fn Oscillator.new(phase: F64 = 0.0) -> Oscillator { Oscillator { phase } }

// Moves on by this part of a cycle, and returns the phase, which runs from 0 to 1.
pub fn Oscillator.advance(edit self, cycles: F64) -> F64 {
  @phase += cycles
  if @phase >= 1.0 { @phase -= 1.0 }
  @phase
}

pub fn Oscillator.sine(edit self, cycles: F64) -> F64 { (tau * @advance(cycles)).sin() }

// The corner is rounded off, since a sharp one would alias into notes that nobody is singing.
pub fn Oscillator.sawtooth(edit self, cycles: F64) -> F64 {
  phase = @advance(cycles)
  raw = 2.0 * phase - 1.0
  if phase < cycles { return raw + squared(1.0 - phase / cycles) }
  if phase > 1.0 - cycles { raw - squared(1.0 - (1.0 - phase) / cycles) } else { raw }
}

fn squared(x: F64) -> F64 { x * x }

// A value that follows its target smoothly. It takes the clicks out of a change of level, and the
// highs out of a sound.
pub type Glide { pub readonly value: F64 }

pub fn Glide.new(value: F64 = 0.0) -> Glide { Glide { value } }

pub fn Glide.toward(edit self, target: F64, share: F64) -> F64 {
  gap = target - @value

  // Left to shrink for ever, the gap would reach the tiny numbers that processors are slow at.
  @value = if gap.abs() < 1e-9 { target } else { @value + gap * share }
  @value
}

// A band-pass filter, of the state-variable kind, which can be retuned while it sounds.
pub type Resonance { low: F64, band: F64, tuning: F64, damping: F64 }

pub fn Resonance.new() -> Resonance { Resonance { low: 0.0, band: 0.0, tuning: 0.0, damping: 1.0 } }

pub fn Resonance.tune(edit self, hertz: F64, width: F64, step: F64) {
  // The limit keeps the filter stable at a headset's low sample rate.
  @tuning = min(2.0 * (pi * hertz * step).sin(), 1.0)
  @damping = min(width / hertz, 1.0)
}

pub fn Resonance.filter(edit self, sample: F64) -> F64 {
  @low += @tuning * @band
  @band += @tuning * (sample - @low - @damping * @band)
  @band * @damping
}
