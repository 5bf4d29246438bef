import ./ear { loudest_between, peak, record, step }

const long_g = Tone { hertz: 400.0, vowel: :o, from: 0.0, until: 2.0 }

test "the choir bends its note by as much as the refrigerator" {
  (pitch, expected) = each((1.0, 400), (0.95, 380), (1.03, 412))
  var altos = Section(:altos, step)
  sung = record((edit mix, seconds) => altos.sing(edit mix, long_g, seconds, pitch))
  expect loudest_between(sung, 370, 420) == expected
}

test "every vowel is heard, and dies away when there's nothing to sing" {
  tone = Tone { ..long_g, vowel: each(Vowel.all) }
  var men = Section(:men, step)
  expect 0.05 < peak(record((edit mix, seconds) => men.sing(edit mix, tone, seconds, 1.0))) < 0.3
  after = record((edit mix, seconds) => men.sing(edit mix, none, seconds, 1.0))
  expect peak(after[8000..]) < 0.0001
}

test "the note itself is strong on every vowel, so that it beats against the piano's" {
  tone = Tone { ..long_g, hertz: each(200.0, 376.0, 500.0, 670.0), vowel: each(Vowel.all) }
  var altos = Section(:altos, step)
  sung = record((edit mix, seconds) => altos.sing(edit mix, tone, seconds, 1.0))
  expect ear.strength(sung, tone.hertz) > 0.015
}
