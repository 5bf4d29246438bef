import test_tabs { BrowserTab, css, wait }
import ../playing { Device, Silence, begin_monday, begin_monday_by_ear, pass_minutes, text_at }
import ../speaker { Loudspeaker }

with test_tabs, Loudspeaker = Silence {}

test "the streets go off just as the notice says" {
  tab = begin_monday()
  streets = ["Quarry Road", "Boatyard Lane", "Shore Street", "Manse Brae", "Hall Square"]
  expect text_at(tab, ".posted .street") == streets.join(" | ")
  expect text_at(tab, ".posted .limit") == "48.0 Hz | 47.5 Hz | 47.0 Hz | 46.5 Hz | 45.0 Hz"

  tab.type("Water gate", "0")
  for _ in 0..30 {
    wait(1s)
    hertz = text_at(tab, ".figure").replace(" Hz", "").to_float() else panic("no reading")
    passed = [48.0, 47.5, 47.0, 46.5, 45.0].count(limit => hertz < limit)
    expect text_at(tab, ".posted .cut .street") == streets[..passed].join(" | ")
  }

  expect tab.count(css(".posted .cut")) == 5
  expect text_at(tab, ".heaters strong, .heaters .state") == "0 kW | Manse Brae is cut off"
}

test "a dark street's figure stays on the notice, on a small phone" {
  set_time_limit(120s)
  tab = begin_monday()
  tab.resize(320, 640)
  tab.type("Water gate", "0")
  pass_minutes(10)
  expect tab.count(css(".posted .cut")) == 5
  expect not tab.overflows_horizontally(css("html, .posted"))
}

test "each dark street has a button, which is ready in its turn whatever the mains are" {
  tab = begin_monday_by_ear()
  expect tab.count(css(".posted button")) == 0
  tab.type("Water gate", "0")
  pass_minutes(3)
  expect text_at(tab, ".posted .cut button") == "Put back | Put back | Put back | Put back"
  expect tab.count(css(".posted button")) == 4 and tab.count(css(".posted button:disabled")) == 3
  before = tab.screen()
  tab.click("Put back Manse Brae")
  expect tab.screen() == before

  // The keys still work once the button that had the focus has been greyed, or has gone.
  pass_minutes(3)
  expect tab.is_disabled("Put back Manse Brae")
  tab.press("t")
  tab.type("Water gate", "100")
  pass_minutes(3)
  tab.click("Put back Hall Square")
  tab.press("4")
  expect text_at(tab, ".posted .cut .street") == "Quarry Road | Boatyard Lane | Shore Street"
  expect tab.is_enabled("Put back Shore Street") and tab.is_visible("Cover the meters")
}

fn places(tab: BrowserTab) -> List<test_tabs.BoundingBox> {
  tab.bounding_boxes(css(".desk .panel, .posted li, .controls button, .gate input, .meters button"))
}

test "nothing shifts or is cut short as the buttons appear, in any layout" {
  set_time_limit(240s)
  tab = begin_monday()
  (width, height) = each((320, 640), (390, 750), (820, 900), (1121, 700), (1201, 700))
  tab.resize(width, height)
  before = places(tab)
  tab.type("Water gate", "0")
  for (minutes, buttons) in [(2, 3), (4, 5)] {
    pass_minutes(minutes)
    expect tab.count(css(".posted button")) == buttons and places(tab) == before
    expect not tab.overflows_horizontally(css(".panel, .posted .street, .posted button"))
  }
}

test "on a phone, upright or on its side, each button is as big as a fingertip and takes a tap" {
  set_time_limit(240s)
  (width, height) = each((320, 640), (844, 390))
  tab = begin_monday(device: Device { width, height, hand: :finger })
  tab.type("Water gate", "0")
  pass_minutes(6)
  tab.type("Water gate", "100")
  pass_minutes(3)
  buttons = tab.bounding_boxes(css(".posted button"))
  expect buttons.size == 5 and buttons.all(it => it.width >= 44.0 and it.height >= 44.0)

  tab.tap("Put back Hall Square")
  before = places(tab)
  tab.tap("Put back Manse Brae")
  expect tab.count(css(".posted .cut")) == 3 and places(tab) == before
}

test "the pause's sheet and its buttons fit a small phone" {
  set_time_limit(120s)
  tab = begin_monday()
  tab.resize(320, 640)
  tab.click("Pause")
  sheet = tab.bounding_box(css("dialog"))
  for part in tab.bounding_boxes(css("dialog h2, dialog button")) {
    expect part.y >= sheet.y + 16.0 and part.y + part.height <= sheet.y + sheet.height - 16.0
  }
}
