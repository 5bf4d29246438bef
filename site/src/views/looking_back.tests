import test_tabs { css }
import ../playing {
  Silence, begin_monday, diesel_report, figure, idle_report, look_at, pass_minutes,
  play_to_the_report, text_at,
}
import ../sent
import ../speaker { Loudspeaker }

with test_tabs, Loudspeaker = Silence {}

test "the pictures and the figures show the moment, and the findings the whole evening" {
  set_time_limit(120s)
  tab = idle_report()
  tab.press("right")
  expect text_at(tab, ".moment") == "8:00:00" and figure(tab, "Town clock") == "67.56 s slow"

  look_at(tab, "7:16:00")
  expect figure(tab, "Pitch") == "48.13 Hz 66 cents flat"
  expect figure(tab, "Supply") == "56 kW" and figure(tab, "Demand") == "63 kW"
  expect figure(tab, "Town clock") == "16.26 s slow"
  expect text_at(tab, "time, .island figcaption") == "7:16 | The town clock is 16.26 s slow"
  expect tab.count(css(".island .lit")) == 5
  expect text_at(tab, ".bubble") == "1" and tab.count(css("[data-street=boatyard] .saw")) == 1
  expect tab.attribute(css(".sung"), "transform") == "translate(0 16)"
  expect text_at(tab, ".hall figcaption") == "“You're flat, choir! We're sinking!”"

  tab.press("right")
  expect tab.count(css(".island .lit")) == 5
  tab.press("right")
  expect text_at(tab, ".street:not(.lit) .name, .moment") == "Quarry Road | 7:16:20"
  expect text_at(tab, ".report h2, .report .stars, .report .badge")
    == "The pianist would like a word. | ☆☆☆ | All by ear"
  expect text_at(tab, ".finding h3") == playing.idle_findings
  expect tab.count(css(".outage")) == 7

  look_at(tab, "7:00:00")
  tab.press("left")
  expect text_at(tab, ".moment") == "7:00:00" and figure(tab, "Town clock") == "dead right"
  expect sent.latest().rehearsal is none
}

test "a moment comes before the moves that were made in it" {
  set_time_limit(120s)
  tab = diesel_report()
  expect text_at(tab, ".finding h3").starts_with("The town clock is 222.90 s fast")
  expect tab.is_visible("2 power cuts") and figure(tab, "Diesel") == "0 kW Out of fuel"

  look_at(tab, "7:12:00")
  expect figure(tab, "Diesel") == "0 kW Warming up, 2 min to go" and figure(tab, "Fuel") == "28 min"
  expect figure(tab, "Heaters") == "0 kW Off, and cooling" and figure(tab, "Hot water") == "7 min"

  // The pond began with 194.4 MJ of its 216, and has lost 26 kW for twelve minutes.
  expect figure(tab, "Gate setting") == "56%" and figure(tab, "Pond") == "82%"

  look_at(tab, "7:11:00")
  expect figure(tab, "Heaters") == "18 kW Keeping the baths hot"
    and figure(tab, "Demand") == "53 kW"
  look_at(tab, "7:10:00")
  expect figure(tab, "Diesel") == "0 kW Stopped" and tab.count(css(".smoke")) == 0
}

test "the gate's figure is where it was set, and the supply is how far it had got" {
  set_time_limit(120s)
  tab = begin_monday()
  pass_minutes(59)
  tab.type("Water gate", "100")
  play_to_the_report(1)
  look_at(tab, "7:59:20")
  expect figure(tab, "Gate setting") == "100%" and figure(tab, "Supply") == "66 kW"
}
