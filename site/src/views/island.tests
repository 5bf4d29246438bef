import test_tabs { BrowserTab, css, wait }
import ../playing {
  Silence, begin_monday, begin_monday_by_ear, open_the_page, pass_minutes, play_to_the_report,
  text_at,
}
import ../speaker { Loudspeaker }

with test_tabs, Loudspeaker = Silence {}

test "kettles show over their own street, and hold the town clock back" {
  tab = begin_monday()
  expect text_at(tab, ".island figcaption") == "The town clock is dead right"
  expect tab.count(css(".bubble")) == 0

  // The mains have been 0.17 Hz low on average for a minute, which is ten whole cycles.
  pass_minutes(5)
  expect text_at(tab, ".bubble") == "4" and tab.count(css("[data-street=shore] .kettle")) == 1
  expect text_at(tab, ".island figcaption") == "The town clock is 0.20 s slow"
  expect tab.attribute(css(".island .minute-hand"), "transform") == "rotate(30.0)"
  expect tab.attribute(css(".island .hour-hand"), "transform") == "rotate(212.5)"
}

test "the dark streets in the picture are the ones on the notice" {
  tab = begin_monday()
  tab.type("Water gate", "30")
  pass_minutes(4)
  expect text_at(tab, ".island .street:not(.lit) .name") == text_at(tab, ".posted .cut .street")
  expect 0 < tab.count(css(".island .lit")) < 5
}

test "the diesel smokes black until it's warm" {
  tab = begin_monday()
  expect tab.count(css(".smoke")) == 0
  tab.click("Start the diesel")
  expect tab.count(css(".smoke.sooty")) == 1
  pass_minutes(5)
  expect tab.count(css(".smoke")) == 1 and tab.count(css(".sooty")) == 0
}

test "a saw shows until its street is cut off" {
  tab = begin_monday()
  pass_minutes(15)
  expect text_at(tab, ".bubble") == "1" and tab.count(css("[data-street=boatyard] .saw")) == 1
  tab.type("Water gate", "0")
  pass_minutes(2)
  expect tab.count(css(".saw")) == 0
}

fn caption(tab: BrowserTab) -> Text { text_at(tab, ".island figcaption") }

test "by ear, the clock's reading changes just as each ten-minute mark is reached" {
  set_time_limit(120s)
  tab = open_the_page()
  tab.set_frame_rate(20)
  tab.click("Play by ear")

  // Each frame is now one of the island's seconds, so the last look is a second before the mark.
  for (last_minute, reading) in [
    ("7:09", "At 7:00 the town clock was dead right"),
    ("7:19", "At 7:10 the town clock was 7.30 s slow"),
  ] {
    for seconds in [0, 1, 299, 299] {
      wait(50ms * seconds)
      expect caption(tab) == reading
    }

    expect text_at(tab, "time") == last_minute
    wait(50ms)
  }

  expect text_at(tab, "time") == "7:20"
  expect caption(tab) == "At 7:20 the town clock was 25.94 s slow"
}

test "the reading is of the last mark though the towel was up then, and holds through a pause" {
  tab = begin_monday()
  pass_minutes(15)
  expect caption(tab) == "The town clock is 14.28 s slow"
  tab.click("Cover the meters")
  expect caption(tab) == "At 7:10 the town clock was 7.30 s slow"
  tab.click("Pause")
  expect caption(tab) == "At 7:10 the town clock was 7.30 s slow"
  tab.click("Carry on")
  tab.click("Lift the tea towel")
  expect caption(tab) == "The town clock is 14.28 s slow"
}

test "by ear, a little too much water reads fast" {
  tab = begin_monday_by_ear()
  tab.type("Water gate", "62")
  pass_minutes(15)
  expect caption(tab) == "At 7:10 the town clock was 6.48 s fast"
}

test "the last reading is at 7:50, and the next evening starts afresh" {
  set_time_limit(120s)
  tab = begin_monday_by_ear()
  pass_minutes(59)
  expect caption(tab) == "At 7:50 the town clock was 56.54 s slow"
  play_to_the_report(1)
  expect caption(tab) == "The town clock is 67.56 s slow" and tab.is_visible("All by ear")
  tab.click("Play Monday again")
  expect caption(tab) == "The town clock is dead right"
  tab.click("Play by ear")
  expect caption(tab) == "At 7:00 the town clock was dead right"
}

fn turning_parts(tab: BrowserTab) -> List<Text?> {
  [".hour-hand", ".minute-hand", ".wheel"].map(part => tab.attribute(css(part), "transform"))
}

test "the towel doesn't stop the hands or the wheel, or hide the kettles and saws" {
  tab = begin_monday_by_ear()
  tab.type("Water gate", "68")
  pass_minutes(21)
  expect text_at(tab, "[data-street=quarry] .bubble, [data-street=boatyard] .bubble") == "3 | 1"
  covered = turning_parts(tab)
  tab.click("Lift the tea towel")
  expect turning_parts(tab) == covered and covered.all(turn => turn is not none)
}
