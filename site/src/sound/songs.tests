test "every part ends a line, over the home note, as the evening ends" {
  round = round_for(each(Evening.all))
  expect length_of(round.tune) % round.eighths_apart == 0
  expect length_of(round.bass) == round.eighths_apart
  expect round.tone_at(:left_hand, 179.9)?.hertz == 100.0
  for part in Part.all {
    expect round.tone_at(part, 179.9) is some(last) and last.until.is_near(180.0, 0.001)
  }
}

test "the sopranos begin two octaves above the hum, and the men follow a line later" {
  round = round_for(:monday)
  expect round.tone_at(:sopranos, 0.0)?.hertz == 400.0
  expect round.tone_at(:men, 11.9) is none
  expect round.tone_at(:men, 12.1)?.hertz == 200.0
}

test "a note is read from its name" {
  expect read_note("F#4:2e", 5) == Note { pitch: 23, start: 5, length: 2, vowel: :e }
  expect read_note("C3:6a", 0)?.pitch == 5
  expect read_note("H4:2e", 0) is none
}
