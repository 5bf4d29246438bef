// Turns a Scene into samples. It runs on the browser's audio thread, and in tests with no browser.
import ./choir { Section }
import ./machines { Machines }
import ./piano { Piano }
import ./ringing { Ringing }
import ./room { Room }
import ./scene { Scene }
import ./songs { Part }

// The music keeps its own time, unless it gets this many seconds away from the island's.
const most_drift = 0.4

const bell_overtones = [0.5, 1.0, 1.19, 1.5, 2.0, 2.51, 3.01, 4.17]
const breaker_hertz = [71.0, 163.0, 277.0, 541.0, 1130.0, 2210.0]

pub type Synth {
  step: F64,
  choir: List<Section>,
  piano: Piano,
  machines: Machines,
  ironwork: Ringing,
  left: Room,
  right: Room,
  scene: Scene = Scene {},
  seconds: F64 = 0.0,
  mix: List<F64> = [],
}

pub fn Synth.new(sample_rate: F64) -> Synth {
  step = 1.0 / sample_rate
  Synth {
    step,
    choir: [Section(:sopranos, step), Section(:men, step), Section(:altos, step)],
    piano: Piano(step),
    machines: Machines(step),
    ironwork: Ringing(step),
    left: Room(1.0, step),
    right: Room(1.07, step),
  }
}

pub fn Synth.follow(edit self, scene: Scene) {
  if scene.sounds_a_breaker_after(@scene) {
    for hertz in breaker_hertz { @ironwork.strike(hertz, 0.12, 0.05) }
  }

  if scene.rings_the_bell_after(@scene) {
    for overtone in bell_overtones { @ironwork.strike(400.0 * overtone, 0.05, 1.2 / overtone) }
  }

  has_jumped = scene.jumps != @scene.jumps
  if has_jumped { @piano.let_go() }
  if has_jumped or scene.rehearsal != @scene.rehearsal {
    @seconds = scene.seconds else songs.all_singing_seconds
  }

  if scene.seconds is some(due) and (due - @seconds).abs() > most_drift { @seconds = due }
  @scene = scene
}

// The block has a left and a right sample in turn.
pub fn Synth.fill(edit self, edit block: [F32]) {
  if @mix.size != block.size / 2 { @mix = List.filled(block.size / 2, 0.0) }
  @mix.fill(0.0)
  @rehearse()
  @machines.play(edit @mix, @scene)
  @ironwork.ring(edit @mix)
  for i, sample in @mix {
    block[2 * i] = F32((sample + @left.answer(sample)).tanh())
    block[2 * i + 1] = F32((sample + @right.answer(sample)).tanh())
  }

  @seconds += F64(@mix.size) * @step
}

// In the dark the choir has no note to follow, and stops. The pianist plays on by touch.
fn Synth.rehearse(edit self) {
  for part in Part.all {
    @piano.follow(part, tone_at(@scene, part, @seconds), @seconds)
  }

  @piano.play(edit @mix)
  for edit section in @choir {
    tone = if @scene.is_hall_lit { tone_at(@scene, section.part, @seconds) } else { none }
    section.sing(edit @mix, tone, @seconds, @scene.pitch)
  }
}

fn tone_at(scene: Scene, part: Part, seconds: F64) -> songs.Tone? {
  if scene.seconds is not none and seconds >= songs.seconds_long { return none }
  songs.round_for(try scene.rehearsal).tone_at(part, seconds)
}
