import test_tabs { BrowserTab, css }
import ./playing {
  Silence, begin_evening, begin_monday, choose_evening, open_the_page, pass_minutes,
  play_to_the_report, text_at,
}
import ./sent
import ./sound/scene { Scene }

with test_tabs, Loudspeaker = Silence {}

test "each key does what the sheet says" {
  tab = begin_monday()
  for key in ["right", "right", "left", "d", "h", "t", "m"] { tab.press(key) }
  expect tab.value("Water gate") == "58"
  for label in ["Stop the diesel", "Let them heat", "Lift the tea towel", "Unmute"] {
    expect tab.is_visible(label)
  }

  tab.press("p")
  expect tab.is_focused("Carry on")
  tab.press("p")
  expect not tab.is_visible("Carry on")
}

test "printing the page doesn't end a pause" {
  tab = begin_monday()
  tab.click("Pause")
  tab.press("ctrl+p")
  expect tab.is_visible("Carry on")
}

test "M mutes during a pause, where the sheet offers it" {
  tab = begin_monday()
  tab.click("Pause")
  tab.press("m")
  tab.click("Carry on")
  expect sent.is_muted()
}

test "a held key keeps winding the gate, but throws a switch only once" {
  tab = begin_monday()
  tab.focus("Cover the meters")
  for key in ["right", "d"] {
    tab.key_down(key)
    tab.key_repeat(key)
    tab.key_up(key)
  }

  expect tab.value("Water gate") == "60" and tab.is_visible("Stop the diesel")
}

test "a pause stops the time, the sound and the keys" {
  tab = begin_monday()
  pass_minutes(2)
  tab.click("Pause")
  tab.press("d")
  pass_minutes(10)
  expect sent.latest() == Scene {}
  tab.press("escape")
  pass_minutes(1)
  expect text_at(tab, "time") == "7:03" and tab.is_visible("Start the diesel")
}

test "leaving the tab pauses the evening" {
  tab = begin_monday()
  tab.hide()
  pass_minutes(10)
  tab.show()
  tab.click("Carry on")
  expect text_at(tab, "time") == "7:00" and sent.times_switched_on() == 2
}

test "giving up leaves nothing behind" {
  tab = open_the_page()
  tab.click("Too much")
  tab.click("Play by ear")
  tab.press("d")
  tab.type("Water gate", "0")
  pass_minutes(3)
  tab.click("Pause")
  tab.click("Give up this evening")
  expect sent.latest() == Scene {}
  expect tab.count(css(".island .lit")) == 5
  tab.click("Play with the meters")
  expect tab.value("Water gate") == "56" and tab.is_visible("Start the diesel")
  expect text_at(tab, "time, .figure") == "7:00 | 50.00 Hz"
}

test "the island and the controls are in sight together, on a phone or a small laptop" {
  set_time_limit(120s)
  (width, height) = each((390, 750), (820, 900), (1366, 650))
  tab = open_the_page()
  tab.resize(width, height)
  expect not tab.overflows_horizontally(css("html"))
  tab.click("Play by ear")
  controls = tab.bounding_box(css(".controls"))
  expect tab.bounding_box(css(".island")).y >= 0.0 and controls.y + controls.height <= F64(height)
  expect not tab.overflows_horizontally(css("html"))
}

test "nothing spills out of its panel or off the page, from the welcome to a report of blackouts" {
  set_time_limit(240s)
  tab = open_the_page()
  choose_evening(tab, :wednesday)
  expect widths_that_spill(tab) == []
  tab.click("Play with the meters")
  tab.type("Water gate", "0")
  for minutes in [0, 10, 50] {
    pass_minutes(minutes)
    expect widths_that_spill(tab) == []
  }

  expect tab.is_visible("The pianist would like a word.")
}

// These are the narrowest windows of each layout.
fn widths_that_spill(tab: BrowserTab) -> List<Int> {
  [320, 705, 1121].filter(width => {
    tab.resize(width, 700)
    tab.overflows_horizontally(css("html, .masthead, .panel, .figures > div"))
  })
}

test "a practice fits each layout, and at 1280 by 800 its report's pictures and figures are in sight" {
  set_time_limit(240s)

  // Wednesday has the longest name, and the most rows of notices.
  tab = begin_evening(:wednesday, is_by_ear: true)
  pass_minutes(18)
  tab.press("d")
  play_to_the_report(42)
  playing.look_at(tab, "7:59:00")
  tab.click("Take over by ear")
  expect widths_that_spill(tab) == []
  play_to_the_report(1)
  tab.resize(1280, 800)
  playing.look_at(tab, "7:20:00")
  expect playing.figure(tab, "Diesel") == "0 kW Warming up, 2 min to go"
  for part in tab.bounding_boxes(css(".island, .hall, .chart, .looking-back")) {
    expect part.y >= 0.0 and part.y + part.height <= 800.0
  }

  expect widths_that_spill(tab) == []

  // On a phone, the hall isn't cropped of its blackboard, as it is during play.
  tab.resize(390, 750)
  expect tab.bounding_box(css(".blackboard")).y >= tab.bounding_box(css(".hall")).y
}
