import ../rules/evenings { Evening }
import ./ear { loudest_between, note_near, peak, rate, strength }

const rehearsing = Scene { rehearsal: :monday, seconds: 0.0, is_hall_lit: true }

// Returns the next second of what the left ear hears.
fn Synth.hear(edit self, scene: Scene) -> List<F64> {
  @follow(scene)
  var block = List.filled(256, F32(0.0))
  ear.record((edit samples, _) => {
    @fill(edit block)
    for i, edit sample in samples { sample = F64(block[2 * i]) }
  })
}

fn first_second(scene: Scene) -> List<F64> {
  var synth = Synth(F64(rate))
  synth.hear(scene)
}

test "at 47 Hz the hum, the saw and the choir all sink, and the piano stays" {
  heard = first_second(Scene { ..rehearsing, pitch: 0.94 })
  expect loudest_between(heard, 85, 97) == 94 and loudest_between(heard, 98, 110) == 100
  expect loudest_between(heard, 360, 390) == 376
  expect loudest_between(heard, 391, 420) == 400 and strength(heard, 400.0) > 0.02
  expect loudest_between(first_second(Scene { saws: 1, pitch: 0.94 }), 1100, 1210) == 1128
}

// At 28 seconds the three sections begin three different notes, and hold them for over a second.
const chord = Scene { ..rehearsing, seconds: 28.0 }
const chord_notes = [(Part.men, 336.4), (Part.sopranos, 400.0), (Part.altos, 533.9)]

fn with_only(parts: [Part]) -> Synth {
  var synth = Synth(F64(rate))
  synth.choir.retain(section => parts.has(section.part))
  synth
}

// Returns what one section adds to the last scene. An overtone of the hum could pass for a singer,
// so all that's heard without the choir is taken away.
fn sung_by(part: Part, scenes: [Scene]) -> List<F64> {
  var present = with_only([part]), absent = with_only([]), sung = List<F64>()
  for scene in scenes {
    sung = present.hear(scene)
    for i, sample in absent.hear(scene) { sung[i] -= sample }
  }

  sung
}

test "every section of the choir goes flat and sharp with the mains" {
  (part, written) = each(chord_notes)
  pitch = each(0.94, 1.0, 1.06)
  sung = sung_by(part, [Scene { ..chord, pitch }])
  expect note_near(sung, written).is_near(written * pitch, 1.0)
  expect strength(sung, written * pitch) > 0.01
}

test "a note that's being held moves with the mains" {
  // The sopranos hold their G for two seconds.
  pitch = each(0.94, 1.06)
  sung = sung_by(:sopranos, [chord, Scene { ..chord, seconds: 29.0, pitch }])
  expect note_near(sung, 400.0).is_near(400.0 * pitch, 1.0)
}

test "the piano doubles every section at the written pitch, whatever the mains do" {
  var synth = with_only([])
  played = synth.hear(Scene { ..chord, pitch: each(0.94, 1.06) })
  for (_, written) in chord_notes {
    expect note_near(played, written).is_near(written, 1.0) and strength(played, written) > 0.01
  }
}

test "in a dark hall the choir stops, and the piano plays on" {
  heard = first_second(Scene { ..rehearsing, pitch: 0.94, is_hall_lit: false })
  lit = first_second(Scene { ..rehearsing, pitch: 0.94 })
  expect strength(heard, 376.0) < strength(lit, 376.0) / 10.0
  expect strength(heard, 400.0) > 0.02
}

test "no section sings in the dark" {
  (part, _) = each(chord_notes)
  expect peak(sung_by(part, [Scene { ..chord, is_hall_lit: false }])) == 0.0
}

test "each thing makes a sound, which dies away to true silence" {
  var synth = Synth(F64(rate))
  scene =
    each(rehearsing, Scene { kettles: 4 }, Scene { diesel_speed: 0.3 }, Scene { is_over: true })
  expect peak(synth.hear(scene)) > 0.02
  for _ in 0..24 { _ = synth.hear(Scene {}) }
  expect peak(synth.hear(Scene {})) == 0.0
}

test "flat mains still sound flat as they fade, at a pause or at eight o'clock" {
  var synth = Synth(F64(rate))
  _ = synth.hear(Scene { is_hall_lit: true, pitch: 0.92 })
  fading = synth.hear(each(Scene {}, Scene { is_over: true }))
  expect note_near(fading, 96.0) == 92.0
}

test "the music jumps to the island's time" {
  // After 28 seconds, the men are holding the E above middle C.
  heard = first_second(Scene { ..rehearsing, seconds: 28.0 })
  expect strength(heard, 336.4) > 0.02 and strength(first_second(rehearsing), 336.4) < 0.002
}

test "each evening has its own round" {
  // After two and a half seconds the sopranos are on a B, an A and a G.
  (evening, hertz) = each((Evening.monday, 504), (Evening.wednesday, 449), (Evening.saturday, 400))
  sung = sung_by(:sopranos, [Scene { ..rehearsing, rehearsal: evening, seconds: 2.42 }])[..2400]
  expect [400, 449, 504].max_by(note => strength(sung, F64(note))) == hertz
}

test "a sample begins with the whole choir, which sings on past the length of an evening" {
  (part, _) = each(chord_notes)
  sample = Scene { ..rehearsing, seconds: none }
  expect peak(sung_by(part, [sample])) > 0.05
  expect peak(sung_by(part, [Scene { ..rehearsing, seconds: 181.0 }, sample])) > 0.05
}

test "a late frame doesn't make the music stumble" {
  var on_time = Synth(F64(rate))
  _ = on_time.hear(rehearsing)
  var late = copy on_time
  expect late.hear(Scene { ..rehearsing, seconds: 0.75 })
    == on_time.hear(Scene { ..rehearsing, seconds: 1.0 })
}

test "music that has run on through a stall, or fallen behind, goes back to the island's time" {
  var synth = Synth(F64(rate))
  _ = synth.hear(Scene { ..rehearsing, seconds: each(25.0, 29.5) })
  expect strength(synth.hear(chord), 336.4) > 0.02
}

const busy = Scene { ..rehearsing, seconds: 72.0, kettles: 46, saws: 5, diesel_speed: 1.0 }

test "a single kettle or saw reaches the ear, whatever else is going on" {
  scene = each(rehearsing, busy, Scene { ..busy, pitch: 0.92, dark_streets: 4 })
  (without, with_one) = each(
    (Scene { ..scene, kettles: 0 }, Scene { ..scene, kettles: 1 }),
    (Scene { ..scene, saws: 0 }, Scene { ..scene, saws: 1 }),
  )

  (before, after) = (first_second(without), first_second(with_one))
  expect peak(List.filled_by(rate, i => after[i] - before[i])) > 0.005
}

test "the busiest moment leaves some headroom" {
  expect peak(first_second(Scene { ..busy, rehearsal: each(Evening.all) })) < 0.7
}

test "neither ear is overloaded by wild mains, at a headset's sample rate or a studio's" {
  sample_rate = each(8000, 44_100, 96_000)
  pitch = each(0.0, 0.7, 0.9, 1.2)
  var synth = Synth(F64(sample_rate)), block = List.filled(256, F32(0.0))

  // The grid is proved never to light the hall under 45 Hz.
  synth.follow(Scene { ..busy, pitch, diesel_speed: pitch, is_hall_lit: pitch >= 0.9 })
  for _ in 0..sample_rate by 128 {
    synth.fill(edit block)
    expect block.all(sample => sample.abs() < 0.7)
  }
}

fn peak_as_dark_streets_go(from: Int, to: Int) -> F64 {
  var synth = Synth(F64(rate))
  synth.follow(Scene { ..rehearsing, dark_streets: from })
  peak(synth.hear(Scene { ..rehearsing, dark_streets: to }))
}

test "a breaker bangs when a street goes off, and not when one comes back" {
  usual = peak_as_dark_streets_go(0, 0)
  expect peak_as_dark_streets_go(1, 2) > usual + 0.1 and peak_as_dark_streets_go(2, 1) == usual
}

test "the closing bell rings once, though muting and unmuting send its scene again" {
  var synth = Synth(F64(rate))
  struck = peak(synth.hear(Scene { is_over: true }))
  expect peak(synth.hear(Scene { is_over: true })) < struck / 2.0
}

test "a jump sounds no breaker and no bell, though time that runs on from it does" {
  (landing, next) = each(
    (Scene { ..rehearsing, dark_streets: 4 }, Scene { ..rehearsing, dark_streets: 5 }),
    (Scene { ..rehearsing, seconds: 179.95 }, Scene { is_over: true }),
  )

  // The first is a jump to what would have been struck, and the second runs into it after a jump.
  for (scenes, is_struck) in [([next, next], false), ([landing, next], true)] {
    var synth = Synth(F64(rate))
    synth.follow(rehearsing)
    for scene in scenes { synth.follow(Scene { ..scene, jumps: 1 }) }
    var rung = List.filled(128, 0.0)
    synth.ironwork.ring(edit rung)
    expect (peak(rung) > 0.0) == is_struck
  }
}

test "the music follows even a short jump" {
  var synth = Synth(F64(rate))
  _ = synth.hear(rehearsing)
  synth.follow(Scene { ..rehearsing, seconds: 0.75, jumps: 1 })
  expect synth.seconds == 0.75
}

test "a drag through the evening doesn't pile up the piano's chords" {
  var synth = with_only([]), block = List.filled(256, F32(0.0))
  for jumps in 0..100 {
    synth.follow(Scene { ..rehearsing, seconds: 72.0 + F64(jumps), jumps })
    synth.fill(edit block)
  }

  // The men's E is in the chord at 28 seconds, and nothing in the first second is near it.
  synth.follow(Scene { ..chord, jumps: 100 })
  synth.fill(edit block)
  expect strength(synth.hear(Scene { ..rehearsing, jumps: 101 }), 336.4) < 0.002
  expect strength(synth.hear(Scene { ..rehearsing, jumps: 102 }), 400.0) > 0.02
}
