// The piano. Nothing here is told the mains' frequency, so it can't go out of tune.
import ./ringing { Ringing }
import ./songs { Part, Tone }

const overtone_levels = [1.0, 0.62, 0.36, 0.24, 0.13, 0.08, 0.04]

// `held` has the note that's down for each part.
pub type Piano { strings: Ringing, held: List<Tone?> }

pub fn Piano.new(step: F64) -> Piano {
  Piano { strings: Ringing(step), held: List.filled(Part.all.size, none) }
}

// Strikes this part's note, unless it's already down.
pub fn Piano.follow(edit self, part: Part, tone: Tone?, seconds: F64) {
  if tone == @held[Int(part)] { return }
  @held[Int(part)] = tone
  note = tone else return
  for i, level in overtone_levels {
    hertz = note.hertz * F64(i + 1)
    held_for = note.until - seconds

    // A string has a bright attack, and then a long tail. The higher overtones go first.
    @strings.strike(hertz, 0.035 * level, 0.16, held_for: held_for)
    @strings.strike(hertz, 0.045 * level, 2.2 / (1.0 + 0.5 * F64(i)), held_for: held_for)
  }
}

// Without this, a drag along the strip would pile up every chord that it passed.
pub fn Piano.let_go(edit self) {
  @strings.damp()
  @held.fill(none)
}

pub fn Piano.play(edit self, edit mix: [F64]) { @strings.ring(edit mix) }
