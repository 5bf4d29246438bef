import ./ear { note_near, rate, record, step, strength }

// Returns the next second of the machines' sound.
fn Machines.hear(edit self, scene: Scene) -> List<F64> {
  record((edit mix, _) => @play(edit mix, scene))
}

// Each of these has one motor, whose note at 50 Hz is beside it.
const refrigerator_alone = (Scene { is_hall_lit: true }, 100.0)
const generator_alone = (Scene { rehearsal: :monday, is_hall_lit: false }, 100.0)
const saws_alone = (Scene { saws: 2 }, 1200.0)

test "every motor follows the mains down and up, as far as their runaway speed" {
  (scene, note) = each(refrigerator_alone, generator_alone, saws_alone)
  var machines = Machines(step)
  for pitch in [1.0, 0.97, 1.03, 0.7, 1.2, 1.0] {
    heard = machines.hear(Scene { ..scene, pitch })
    expect note_near(heard, note * pitch).is_near(note * pitch, 0.5)
    expect strength(heard, note * pitch) > 0.004
  }
}

type PitchPercent = Int where 70 <= it <= 120

test "every motor fades on the note that it had, whatever scene stops it" (
  last: PitchPercent,
  next: PitchPercent,
  is_over: Bool,
) {
  (scene, note) = each(refrigerator_alone, generator_alone, saws_alone)
  var machines = Machines(step)
  _ = machines.hear(Scene { ..scene, pitch: F64(last) / 100.0 })
  fading = machines.hear(Scene { pitch: F64(next) / 100.0, is_over })
  hertz = note * F64(last) / 100.0
  expect [-2.0, 0.0, 2.0].max_by(off => strength(fading, hertz + off)) == 0.0
}

test "the hum's overtones, which are all that a phone can play of it, move with it" {
  pitch = each(0.97, 1.03)
  var machines = Machines(step)
  heard = machines.hear(Scene { is_hall_lit: true, pitch })
  for hertz in [200.0, 300.0, 400.0, 600.0, 800.0] {
    expect strength(heard, hertz * pitch) > 0.001 and strength(heard, hertz) < 0.0001
  }
}

// A bang is any sound that follows a hundredth of a second of quiet.
fn count_bangs(samples: [F64]) -> Int {
  var bangs = 0, last_loud = -rate
  for at, sample in samples {
    if sample.abs() < 0.001 { continue }
    if at - last_loud > rate / 100 { bangs += 1 }
    last_loud = at
  }

  bangs
}

test "the diesel fires as fast as it turns" {
  // At full speed it fires once at the start, and then a hundred times in eight seconds.
  (diesel_speed, bangs) = each((0.0, 0), (0.255, 26), (0.945, 95), (1.055, 106))
  var machines = Machines(step), heard = List<F64>()
  for _ in 0..8 {
    heard.append(machines.hear(Scene { diesel_speed, pitch: 0.9 }))
  }

  expect count_bangs(heard) == bangs
}

fn energy_of(scene: Scene) -> F64 {
  var machines = Machines(step)
  machines.hear(scene).sum(sample => sample * sample)
}

test "more kettles or more saws are louder" {
  expect 0.0 < 2.0 * energy_of(Scene { kettles: 4 }) < energy_of(Scene { kettles: 24 })
  expect 0.0 < 2.0 * energy_of(Scene { saws: 1 }) < energy_of(Scene { saws: 5 })
}

test "each further kettle or saw is heard, from the first to the most that any evening has" {
  for kettles in 0..46 {
    expect energy_of(Scene { kettles }) < energy_of(Scene { kettles: kettles + 1 })
  }

  for saws in 0..5 {
    expect energy_of(Scene { saws }) < energy_of(Scene { saws: saws + 1 })
  }
}
