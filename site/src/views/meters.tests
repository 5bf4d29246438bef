import test_tabs { css }
import ../playing { Silence, begin_monday, begin_monday_by_ear, pass_minutes, text_at }
import ../speaker { Loudspeaker }

with test_tabs, Loudspeaker = Silence {}

test "the meters show a shortfall and what it has done to the pitch" {
  tab = begin_monday()
  expect text_at(tab, ".figure, .cents, .meters dd")
    == "50.00 Hz | true to the piano | 56 kW | 56 kW"

  // Four kettles have taken 408 kJ by 7:05, and slower motors have given back 27 of them.
  pass_minutes(5)
  expect text_at(tab, ".figure, .cents, .meters dd") == "49.62 Hz | 13 cents flat | 56 kW | 63 kW"
  expect tab.attribute(css(".needle"), "transform") == "rotate(-3.4)"
}

test "playing by ear hides the meters until the towel is lifted" {
  tab = begin_monday_by_ear()
  expect tab.count(css(".dial, .meters dd")) == 0
  tab.click("Lift the tea towel")
  expect tab.count(css(".dial, .meters dd")) == 3
  tab.click("Cover the meters")
  expect tab.count(css(".dial, .meters dd")) == 0
}

test "the motto breaks only at its commas, at any width" {
  set_time_limit(120s)
  tab = begin_monday_by_ear()
  expect text_at(tab, ".motto")
    == "If the choir sinks, give it water. If it climbs, take some away."
  expect text_at(tab, ".motto span")
    == "If the choir sinks, | give it water. | If it climbs, | take some away."
  broken = List.filled_by(61, step => 320 + 20 * step).filter(width => {
    tab.resize(width, 720)

    // A line of the motto is 24 pixels high.
    tab.bounding_boxes(css(".motto span")).any(clause => clause.height > 30.0)
      or tab.overflows_horizontally(css(".meters"))
  })

  expect broken == []
}
