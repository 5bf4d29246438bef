import test_tabs { css }
import ../playing {
  Silence, begin_monday, figure, look_at, pass_minutes, play_to_the_report, text_at,
}
import ../speaker { Loudspeaker }

with test_tabs, Loudspeaker = Silence {}

test "the turbine follows the gate after a while, and the pond goes down" {
  tab = begin_monday()
  expect text_at(tab, ".gate strong, .gate .reading") == "56 kW | 90%"
  tab.type("Water gate", "100")
  pass_minutes(1)
  expect text_at(tab, "time") == "7:01" and text_at(tab, ".gate strong") == "86 kW"

  // Ten minutes at 70 kW over the stream, less the gate's travel, is 11.1 of the pond's 60 kWh.
  pass_minutes(9)
  expect text_at(tab, ".gate strong, .gate .reading") == "100 kW | 72%"
  pass_minutes(38)
  expect text_at(tab, ".gate strong, .gate .reading") == "30 kW | 0%"
  expect tab.is_visible("The pond is dry. Only the stream is left.")
}

test "the gate's buttons move it by two, as far as its ends" {
  tab = begin_monday()
  tab.click("Close the gate a little")
  expect tab.value("Water gate") == "54"
  tab.type("Water gate", "99")
  tab.click("Open the gate a little")
  expect tab.value("Water gate") == "100"
}

test "the diesel warms up, takes the load, and runs out of fuel" {
  tab = begin_monday()
  panel = ".diesel strong, .diesel .state, .diesel .reading"
  tab.click("Start the diesel")
  pass_minutes(1)
  expect text_at(tab, panel) == "0 kW | Warming up, 3 min to go | 29 min"
  pass_minutes(4)
  expect text_at(tab, panel) == "12 kW | Taking up the load | 25 min"
  pass_minutes(3)
  expect text_at(tab, panel) == "40 kW | At full power | 22 min"
  pass_minutes(23)
  expect text_at(tab, panel) == "28 kW | Out of fuel | 0 min"
  expect tab.is_disabled("Start the diesel")
}

test "postponed heaters catch up, and won't wait once the water is cold" {
  tab = begin_monday()
  panel = ".heaters strong, .heaters .state, .heaters .reading"
  tab.click("Postpone them")
  pass_minutes(2)
  expect text_at(tab, panel) == "0 kW | Off, and cooling | 6 min"
  tab.click("Let them heat")
  expect text_at(tab, panel) == "27 kW | Catching up | 6 min"
  tab.click("Postpone them")
  pass_minutes(6)
  expect text_at(tab, panel) == "27 kW | Too cold to wait | 0 min"
  expect tab.is_disabled("Postpone them")
}

test "each bar is as long as what's left" {
  set_time_limit(120s)
  tab = begin_monday()
  tab.click("Start the diesel")
  tab.click("Postpone them")
  pass_minutes(2)
  for (panel, percent) in [("gate", 89), ("diesel", 93), ("heaters", 75)] {
    expect tab.attribute(css(".{panel} .level div"), "style") == "width: {percent}%;"
  }
}

test "a stopped diesel runs down, and is then on offer in play and stopped on the report" {
  set_time_limit(120s)
  tab = begin_monday()
  panel = ".diesel strong, .diesel .state, .diesel .reading"
  expect text_at(tab, panel) == "0 kW | 40 kW, after 4 min to warm | 30 min"
  tab.click("Start the diesel")
  pass_minutes(8)
  tab.click("Stop the diesel")
  pass_minutes(1)
  expect text_at(tab, panel) == "28 kW | Running down | 22 min"
  pass_minutes(3)
  expect text_at(tab, panel) == "0 kW | 40 kW, after 4 min to warm | 22 min"

  play_to_the_report(48)
  look_at(tab, "7:12:00")
  expect figure(tab, "Diesel") == "0 kW Stopped"
}
