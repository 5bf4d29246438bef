// A section of the choir: a few buzzing voices, shaped into a vowel by the mouth's resonances.
import ./signal { Glide, Oscillator, Resonance }
import ./songs { Part, Tone, Vowel }

// The middle singer leads. Three of equal strength would now and then cancel each other out.
const singer_levels = [0.55, 1.5, 0.55]

// Each note is let go this many seconds early, so that a repeated one is heard twice.
const breath = 0.07

table formants(vowel: Vowel) -> [F64; 3] {
  :a => [760.0, 1150.0, 2800.0]
  :e => [500.0, 1750.0, 2650.0]
  :i => [380.0, 2050.0, 2850.0]
  :o => [460.0, 820.0, 2750.0]
  :u => [350.0, 720.0, 2600.0]
}

// The signs alternate, or neighboring resonances would cancel the notes that lie between them.
const formant_levels = [-1.2, 0.9, -0.45]

type Singer { cords: Oscillator, vibrato: Oscillator, waver: F64 = 1.0 }

type Formant { hertz: Glide = Glide(800.0), resonance: Resonance = Resonance() }

pub type Section {
  pub readonly part: Part,
  step: F64,
  singers: List<Singer>,
  mouth: List<Formant> = List.filled(3, Formant {}),
  chest: Glide = Glide(),
  hertz: Glide = Glide(200.0),
  level: Glide = Glide(),
}

pub fn Section.new(part: Part, step: F64) -> Section {
  singers = List.filled_by(singer_levels.size, i => {
    Singer { cords: Oscillator(phase: 0.13 * F64(i)), vibrato: Oscillator(phase: 0.37 * F64(i)) }
  })

  Section { part, step, singers }
}

// `pitch` is the refrigerator's hum as a share of its proper pitch. Every note is bent by as much.
pub fn Section.sing(edit self, edit mix: [F64], tone: Tone?, seconds: F64, pitch: F64) {
  var loudness = 0.0
  if tone is some(sung) {
    @shape(sung.hertz * pitch, sung.vowel, F64(mix.size) * @step)
    loudness = if sung.until - seconds < breath { 0.02 } else { 0.075 }
  } else if @level.value == 0.0 {
    return
  }

  for edit sample in mix { sample += @voice() * @level.toward(loudness, @step / 0.05) }
}

fn Section.shape(edit self, hertz: F64, vowel: Vowel, elapsed: F64) {
  // Singers slide from one note to the next, but come in on the right one after a silence.
  _ = @hertz.toward(hertz, if @level.value < 0.001 { 1.0 } else { min(elapsed / 0.02, 1.0) })

  size = if @part == :men { 0.88 } else { 1.05 }
  for i, edit formant in @mouth {
    // A singer opens wider for a high note, which would otherwise be above the first resonance.
    wanted = max(formants(vowel)[i] * size, 1.1 * hertz)
    center = formant.hertz.toward(wanted, min(elapsed / 0.05, 1.0))
    formant.resonance.tune(center, 130.0 + 0.04 * center, @step)
  }

  // The vibrato is narrow, so that it can't hide a choir that's out of tune.
  for i, edit singer in @singers {
    rate = 4.6 + 0.55 * F64(i) + 0.17 * F64(@part.entry)
    singer.waver = 1.0 + 0.0013 * F64(i - 1) + 0.006 * singer.vibrato.sine(rate * elapsed)
  }
}

fn Section.voice(edit self) -> F64 {
  var buzz = 0.0
  for i, edit singer in @singers {
    buzz += singer_levels[i] * singer.cords.sawtooth(@hertz.value * singer.waver * @step)
  }

  var voiced = 0.7 * @chest.toward(buzz, 1500.0 * @step)
  for i, edit formant in @mouth { voiced += formant_levels[i] * formant.resonance.filter(buzz) }

  voiced
}
