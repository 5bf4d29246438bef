import test_tabs { css }
import ../playing { Silence, begin_monday, open_the_page, pass_minutes, text_at }
import ../speaker { Loudspeaker }

with test_tabs, Loudspeaker = Silence {}

test "the meters show a shortfall and what it has done to the pitch" {
  tab = begin_monday()
  expect text_at(tab, ".figure, .cents, .meters dd")
    == "50.00 Hz | true to the piano | 56 kW | 56 kW"

  // Four kettles have taken 408 kJ by 7:05, and slower motors have given back 27 of them.
  pass_minutes(5)
  expect text_at(tab, ".figure, .cents, .meters dd") == "49.62 Hz | 13 cents flat | 56 kW | 63 kW"
  expect tab.attribute(css(".needle"), "transform") == "rotate(-3.4)"
}

test "playing by ear hides the meters until the towel is lifted" {
  tab = open_the_page()
  tab.click("Play by ear")
  expect tab.count(css(".dial, .meters dd")) == 0
  tab.click("Lift the tea towel")
  expect tab.count(css(".dial, .meters dd")) == 3
  tab.click("Cover the meters")
  expect tab.count(css(".dial, .meters dd")) == 0
}
