import test_tabs { css }
import ../playing {
  Silence, begin_evening, begin_monday, begin_monday_by_ear, line, pass_minutes, play_to_the_report,
  text_at, work_the_gate,
}
import ../speaker { Loudspeaker }

with test_tabs, Loudspeaker = Silence {}

// The figures in these tests were worked out apart from the page, by a separate model of Monday.

test "an evening with nobody at the controls" {
  set_time_limit(120s)
  tab = begin_monday()
  play_to_the_report(60)
  expect text_at(tab, "time, .report h2") == "8:00 | The pianist would like a word."
  expect text_at(tab, ".finding h3")
    == "The town clock is 67.56 s slow | In tune for 25% of the hour | 7 power cuts"
  expect tab.has_text(
    css(".clock"),
    "You generated 176,622 cycles, and an hour should have 180,000.",
  )
  expect tab.is_visible("Lowest: 46.49 Hz, 126 cents flat")
  expect tab.is_visible("Highest: 52.72 Hz, 92 cents sharp")
  expect tab.texts(css(".finding li")) == [
    "Quarry Road, 7:16 to 7:25",
    "Quarry Road, 7:30 to 7:36",
    "Quarry Road, 7:40 to 7:49",
    "Boatyard Lane, 7:41 to 7:48",
    "Shore Street, 7:41 to 7:47",
    "Manse Brae, 7:42 to 7:46",
    "Quarry Road, 7:54 to 8:00",
  ]
  expect tab.count(css(".outage")) == 7 and tab.count(css(".outage[x='979'][width='566']")) == 1
  expect line(tab, "trace").ends_with(" 3595,104 3600,68 ")

  // The clock stands at 52.44 seconds past the minute.
  expect tab.attribute(css(".second-hand"), "transform") == "rotate(314.6)"
  expect tab.count(css(".met")) == 0 and not tab.is_visible("All by ear")

  tab.click("Play Monday again")
  tab.click("Play with the meters")
  expect text_at(tab, "time, .figure, .gate .reading") == "7:00 | 50.00 Hz | 90%"
}

test "an evening by ear, with a little too much water" {
  set_time_limit(120s)
  tab = begin_monday_by_ear()
  playing.keep_monday_for_two_stars(tab)
  expect text_at(tab, ".report h2") == "A decent night's work." and tab.is_visible("All by ear")
  expect text_at(tab, ".report .stars") == "★★☆" and tab.name_of(css(".report .stars")) == "2 stars"
  expect text_at(tab, ".met h3") == "In tune for 88% of the hour | Every street stayed lit"
  expect text_at(tab, ".finding:not(.met) h3") == "The town clock is 9.94 s fast"

  tab.click("On to Wednesday")
  tab.click("Play by ear")
  expect text_at(tab, ".when") == "Wednesday, 7:00"

  // It's paused first, since a page that's being reloaded can't reach the fake loudspeaker.
  tab.click("Pause")
  tab.reload()
  expect text_at(tab, ".best") == "★★☆ 88% in tune, by ear"
}

test "three empty stars stand beside the headline, even on a small phone" {
  set_time_limit(120s)
  tab = begin_monday_by_ear()
  pass_minutes(60)
  expect text_at(tab, ".report h2, .report .stars, .report .badge")
    == "The pianist would like a word. | ☆☆☆ | All by ear"
  expect tab.name_of(css(".report .stars")) == "0 stars"
  for width in [320, 1280] {
    tab.resize(width, 720)
    (title, won) = (tab.bounding_box(css(".report h2")), tab.bounding_box(css(".report .stars")))
    expect won.x >= title.x + title.width and won.x + won.width <= F64(width)
    expect title.y < won.y + won.height / 2.0 < title.y + title.height
  }
}

test "a cut on the stroke of eight is borne out by the lowest pitch and the trace" {
  set_time_limit(120s)
  tab = begin_monday()
  tab.type("Water gate", "80")
  pass_minutes(56)
  tab.type("Water gate", "10")
  pass_minutes(4)
  expect tab.texts(css(".finding li")) == ["Quarry Road, 8:00 to 8:00"]
  expect tab.has_text(css(".findings"), "Lowest: 47.97 Hz")
  expect line(tab, "trace").ends_with(" 3600,2026 ")
}

test "one peek under the towel means that it wasn't by ear" {
  set_time_limit(120s)
  tab = begin_monday_by_ear()
  tab.click("Lift the tea towel")
  tab.click("Cover the meters")
  playing.keep_monday_for_two_stars(tab)
  tab.click("Play Monday again")
  expect text_at(tab, ".best") == "★★☆ 88% in tune"
}

test "the report comes even if the result can't be saved" {
  set_time_limit(120s)
  tab = begin_monday()
  tab.set_storage_full(true)
  pass_minutes(60)
  expect tab.is_visible("The pianist would like a word.")
}

test "Wednesday and Saturday have their own rounds and reports, and Saturday is the last" {
  set_time_limit(120s)
  (evening, round, findings, ways_on) = each(
    (
      Evening.wednesday,
      "♪ Dona Nobis Pacem",
      "The town clock is 58.80 s slow | In tune for 33% of the hour | 12 power cuts",
      "Play Wednesday again | On to Saturday",
    ),
    (
      Evening.saturday,
      "♪ Tallis's Canon",
      "The town clock is 67.00 s slow | In tune for 28% of the hour | 11 power cuts",
      "Play Saturday again",
    ),
  )

  tab = begin_evening(evening)
  expect text_at(tab, ".hall figcaption") == round
  pass_minutes(60)
  expect text_at(tab, ".report .stars") == "☆☆☆" and text_at(tab, ".finding h3") == findings
  expect text_at(tab, ".onward button") == ways_on
}

test "the gate alone can win Monday's three stars" {
  set_time_limit(120s)
  tab = begin_monday()
  work_the_gate(tab, [
    (4, 64), (9, 56), (14, 68), (19, 74), (22, 62), (24, 56), (27, 70), (32, 56), (39, 80),
    (40, 100), (45, 75), (46, 50), (50, 64), (55, 56),
  ])

  expect text_at(tab, ".report h2, .report .stars") == "Nobody noticed a thing. | ★★★"
  expect text_at(tab, ".met h3")
    == "The town clock is 1.22 s fast | In tune for 95% of the hour | Every street stayed lit"
  expect tab.has_text(css(".clock"), "You generated 180,061 cycles")
  expect tab.is_visible("The relays had nothing to do.")
}

test "a gate that's left at 80 wins the star for the lights, and one at 75 doesn't" {
  set_time_limit(120s)
  (gate, verdict, clock, lights) = each(
    (80, "There will be talk in the shop. | ★☆☆", "354.94 s fast", "Every street stayed lit"),
    (75, "The pianist would like a word. | ☆☆☆", "251.46 s fast", "1 power cut"),
  )

  tab = begin_monday()
  work_the_gate(tab, [(0, gate)])
  expect text_at(tab, ".report h2, .report .stars") == verdict
  expect tab.is_visible("The town clock is {clock}") and tab.is_visible(lights)
}
