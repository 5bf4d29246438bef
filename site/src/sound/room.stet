// The echo of a wooden hall, as it's heard by one ear.
import ./signal { Glide }

const echo_seconds = [0.0253, 0.0297, 0.0331, 0.0371, 0.0411, 0.0437, 0.0499, 0.0571]

type Echo { samples: List<F64>, at: Int = 0, dulled: Glide = Glide() }

pub type Room { echoes: List<Echo> }

// Two rooms of slightly different sizes, one for each ear, make the sound wide.
pub fn Room.new(size: F64, step: F64) -> Room {
  Room {
    echoes: echo_seconds.map(seconds => {
      Echo { samples: List.filled((seconds * size / step).to_int_clamped(1, 100_000), 0.0) }
    }),
  }
}

pub fn Room.answer(edit self, sample: F64) -> F64 {
  var sum = 0.0
  for edit echo in @echoes {
    heard = echo.samples[echo.at]
    echo.samples[echo.at] = sample + 0.76 * echo.dulled.toward(audible(heard), 0.45)
    echo.at = if echo.at + 1 < echo.samples.size { echo.at + 1 } else { 0 }
    sum += heard
  }

  0.075 * sum
}

// An echo has to end, for the same reason that a Glide has to arrive.
fn audible(sample: F64) -> F64 {
  if sample.abs() < 1e-9 { 0.0 } else { sample }
}
