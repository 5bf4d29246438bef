import ./ear { loudest_between, peak, record, step }

test "a note is struck once, fades, and is damped at its end" {
  var piano = Piano(step)
  played = record((edit mix, seconds) => {
    piano.follow(:altos, Tone { hertz: 400.0, vowel: :a, from: 0.0, until: 0.5 }, seconds)
    piano.play(edit mix)
  })

  expect loudest_between(played, 390, 410) == 400
  expect 0.03 < peak(played[7000..8000]) < peak(played[..1000]) / 2.0
  expect peak(played[15_000..]) < 0.0001
}
