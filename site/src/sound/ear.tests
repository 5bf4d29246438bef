// An ear for the tests.
import math { tau }

pub const rate = 16_000
pub const step = 1.0 / 16_000.0

// Returns the amplitude of one frequency in a recording.
pub fn strength(samples: [F64], hertz: F64) -> F64 {
  var x = 0.0, y = 0.0
  for i, sample in samples {
    windowed = sample * (1.0 - (tau * F64(i) / F64(samples.size)).cos())
    x += windowed * (tau * hertz * F64(i) * step).cos()
    y += windowed * (tau * hertz * F64(i) * step).sin()
  }

  2.0 * x.hypot(y) / F64(samples.size)
}

pub fn loudest_between(samples: [F64], low: Int, high: Int) -> Int? {
  List.filled_by(high - low + 1, i => low + i).max_by(hertz => strength(samples, F64(hertz)))
}

// Returns the loudest frequency within a tenth of this one, to the nearest hertz.
pub fn note_near(samples: [F64], hertz: F64) -> F64 {
  (low, high) = ((0.9 * hertz).to_int_clamped(), (1.1 * hertz).to_int_clamped())
  F64(loudest_between(samples, low, high) else panic("the range isn't empty"))
}

pub fn peak(samples: [F64]) -> F64 { samples.map(sample => sample.abs()).max() else 0.0 }

// Records a second of whatever `play` adds to each block. It's also given the time.
pub fn record(play: fn(edit [F64], F64)) -> List<F64> {
  var samples = List.filled(rate, 0.0)
  for start in 0..rate by 128 { play(edit samples[start..start + 128], F64(start) * step) }
  samples
}
