import test_tabs { css, wait }
import ../playing { Silence, begin_monday, pass_minutes, text_at }
import ../speaker { Loudspeaker }

with test_tabs, Loudspeaker = Silence {}

test "the streets go off just as the notice says" {
  tab = begin_monday()
  streets = ["Quarry Road", "Boatyard Lane", "Shore Street", "Manse Brae", "Hall Square"]
  expect text_at(tab, ".posted .street") == streets.join(" | ")
  expect text_at(tab, ".posted .limit") == "48.0 Hz | 47.5 Hz | 47.0 Hz | 46.5 Hz | 45.0 Hz"

  tab.type("Water gate", "0")
  for _ in 0..30 {
    wait(1s)
    hertz = text_at(tab, ".figure").replace(" Hz", "").to_float() else panic("no reading")
    passed = [48.0, 47.5, 47.0, 46.5, 45.0].count(limit => hertz < limit)
    expect text_at(tab, ".posted .cut .street") == streets[..passed].join(" | ")
  }

  expect tab.count(css(".posted .cut")) == 5
  expect text_at(tab, ".heaters strong, .heaters .state") == "0 kW | Manse Brae is cut off"
}

test "a dark street's figure stays on the notice, on a small phone" {
  set_time_limit(120s)
  tab = begin_monday()
  tab.resize(320, 640)
  tab.type("Water gate", "0")
  pass_minutes(10)
  expect tab.count(css(".posted .cut")) == 5
  expect not tab.overflows_horizontally(css("html, .posted"))
}
