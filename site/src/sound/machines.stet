// The island's motors and kettles. Every motor's note is a multiple of the mains' frequency.
import math { tau }
import random { Rng }
import ./scene { Scene }
import ./signal { Glide, Oscillator, Resonance }
import ./songs

// The overtones are strong, since a small loudspeaker can't play the hum's own note.
const hum_overtones = [(1.0, 1.0), (2.0, 0.8), (3.0, 0.4), (4.0, 0.3), (6.0, 0.12), (8.0, 0.06)]

// A saw whines three octaves and a fifth above the hum, so it agrees with the choir.
const saw_overtone = 12.0
const firings_per_second = 12.5

pub type Machines {
  step: F64,
  noise: Rng = random.new(1),
  pitch: Glide = Glide(1.0),
  motor: Oscillator = Oscillator(),
  hum_level: Glide = Glide(),
  saw_level: Glide = Glide(),
  saw_stroke: Oscillator = Oscillator(),
  kettle_level: Glide = Glide(),
  steam: Resonance = Resonance(),
  diesel_level: Glide = Glide(),
  crank: Oscillator = Oscillator(),
  exhaust: Resonance = Resonance(),
}

pub fn Machines.new(step: F64) -> Machines {
  var machines = Machines { step }
  machines.steam.tune(2300.0, 900.0, step)
  machines.exhaust.tune(150.0, 120.0, step)
  machines
}

pub fn Machines.play(edit self, edit mix: [F64], scene: Scene) {
  // With the refrigerator off, the generator itself can still be heard across the square.
  hum = if scene.is_hall_lit { 0.03 } else if scene.rehearsal is none { 0.0 } else { 0.012 }
  saws = 0.008 * F64(scene.saws).sqrt()
  kettles = 0.022 * F64(scene.kettles).cbrt()
  diesel = min(scene.diesel_speed * 3.0, 0.7)
  share = @step / 0.1

  // A scene with no motor in it says nothing of the mains, so the last ones fade on their own note.
  wanted_pitch = if hum > 0.0 or saws > 0.0 { scene.pitch } else { @pitch.value }
  for edit sample in mix {
    pitch = @pitch.toward(wanted_pitch, @step / 0.02)
    angle = tau * @motor.advance(songs.hum_hertz * pitch * @step)
    noise = 2.0 * @noise.float() - 1.0
    sample += @hum_level.toward(hum, share) * refrigerator(angle)
    sample += @saw_level.toward(saws, share) * @saw(angle, noise)
    sample += @kettle_level.toward(kettles, share) * @steam.filter(noise)
    sample += @diesel_level.toward(diesel, share) * @diesel(scene.diesel_speed, noise)
  }
}

fn refrigerator(angle: F64) -> F64 {
  var sum = 0.0
  for (overtone, level) in hum_overtones { sum += level * (overtone * angle).sin() }
  sum
}

// The blade rasps as it bites, and sings when it's clear of the wood.
fn Machines.saw(edit self, angle: F64, noise: F64) -> F64 {
  bite = 0.5 + 0.5 * @saw_stroke.sine(0.45 * @step)
  (saw_overtone * angle + bite * (1.5 * (2.0 * angle).sin() + 0.6 * noise)).sin()
}

fn Machines.diesel(edit self, speed: F64, noise: F64) -> F64 {
  bang = max(1.0 - 3.0 * @crank.advance(firings_per_second * speed * @step), 0.0)
  @exhaust.filter(bang * bang * (0.15 + noise))
}
