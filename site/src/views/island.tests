import test_tabs { css }
import ../playing { Silence, begin_monday, pass_minutes, text_at }
import ../speaker { Loudspeaker }

with test_tabs, Loudspeaker = Silence {}

test "kettles show over their own street, and hold the town clock back" {
  tab = begin_monday()
  expect text_at(tab, ".island figcaption") == "The town clock is dead right"
  expect tab.count(css(".bubble")) == 0

  // The mains have been 0.17 Hz low on average for a minute, which is ten whole cycles.
  pass_minutes(5)
  expect text_at(tab, ".bubble") == "4" and tab.count(css("[data-street=shore] .kettle")) == 1
  expect text_at(tab, ".island figcaption") == "The town clock is 0.20 s slow"
  expect tab.attribute(css(".island .minute-hand"), "transform") == "rotate(30.0)"
  expect tab.attribute(css(".island .hour-hand"), "transform") == "rotate(212.5)"
}

test "the dark streets in the picture are the ones on the notice" {
  tab = begin_monday()
  tab.type("Water gate", "30")
  pass_minutes(4)
  expect text_at(tab, ".island .street:not(.lit) .name") == text_at(tab, ".posted .cut .street")
  expect 0 < tab.count(css(".island .lit")) < 5
}

test "the diesel smokes black until it's warm" {
  tab = begin_monday()
  expect tab.count(css(".smoke")) == 0
  tab.click("Start the diesel")
  expect tab.count(css(".smoke.sooty")) == 1
  pass_minutes(5)
  expect tab.count(css(".smoke")) == 1 and tab.count(css(".sooty")) == 0
}

test "a saw shows until its street is cut off" {
  tab = begin_monday()
  pass_minutes(15)
  expect text_at(tab, ".bubble") == "1" and tab.count(css("[data-street=boatyard] .saw")) == 1
  tab.type("Water gate", "0")
  pass_minutes(2)
  expect tab.count(css(".saw")) == 0
}
