import test_tabs { css }
import ../playing { Silence, begin_monday, begin_monday_by_ear, line, pass_minutes, text_at }
import ../speaker { Loudspeaker }

with test_tabs, Loudspeaker = Silence {}

test "the paper grows to hold a wild trace, on either side" {
  expect reach_of([]) == 2600 and reach_of([49_000_000, 51_000_000]) == 2600
  expect reach_of([44_000_000, 51_000_000]) == 6600 and reach_of([60_000_000]) == 11_000
  expect labeled_levels(2600) == [52_000_000, 50_000_000, 48_000_000]
  expect labeled_levels(11_000) == [58_000_000, 50_000_000, 42_000_000]
}

test "the diary lists what's expected, and keeps the surprises to itself" {
  set_time_limit(120s)
  tab = begin_monday()
  expect text_at(tab, ".diary .notice") == "Supper | A late job | The ferry's in | Tea break"
  expect text_at(tab, ".diary b") == "8 kW | 12 kW | 14 kW | 48 kW"

  // The tea break is at 7:39, which is 65% of the way along.
  expect tab.attribute(css(".diary li:last-child"), "style") is some(style)
    and style.contains("left: 65%")
  pass_minutes(6)
  expect text_at(tab, ".diary .current .notice") == "Supper"
  expect tab.attribute(css(".pen"), "style") is some(pen) and pen.contains("left: 10%")
}

test "the trace is level until the kettles, and is hidden with the meters" {
  tab = begin_monday()
  pass_minutes(6)
  drawn = line(tab, "trace")
  expect drawn.starts_with("0,0 5,0 ") and drawn.contains(" 240,0 ") and drawn.contains(" 300,382 ")
  expect tab.count(css(".in-tune[y='-500'][height='1000']")) == 1
  expect tab.attribute(css(".first-cut"), "d") == "M 0 2000 H 3600"
  tab.click("Cover the meters")
  expect tab.count(css(".trace")) == 0
}

test "the scale grows with the trace, but not under the towel" {
  (gate, lifted) = each(("56", "52 Hz | 50 Hz | 48 Hz"), ("100", "58 Hz | 50 Hz | 42 Hz"))
  tab = begin_monday_by_ear()
  tab.type("Water gate", gate)
  pass_minutes(9)
  expect text_at(tab, ".chart .level") == "52 Hz | 50 Hz | 48 Hz"
  expect tab.attribute(css(".plot svg"), "viewBox") == "0 -2600 3600 5200"
  tab.click("Lift the tea towel")
  expect text_at(tab, ".chart .level") == lifted
}

test "under the towel, the scale doesn't show how far the pitch has sunk" {
  tab = begin_monday_by_ear()
  tab.type("Water gate", "0")
  pass_minutes(9)
  expect tab.attribute(css(".plot svg"), "viewBox") == "0 -2600 3600 5200"
  tab.click("Lift the tea towel")
  expect text_at(tab, ".chart .level") == "54 Hz | 50 Hz | 46 Hz"
}

test "the pen stops short of every notice, in each layout" {
  set_time_limit(120s)
  tab = begin_monday()

  // At 7:18 the pen is over the late job's notice.
  (minutes, current) = each((0, ""), (18, "A late job"))
  pass_minutes(minutes)
  expect text_at(tab, ".diary .current .notice") == current
  for (width, height) in [(320, 640), (390, 750), (820, 900), (1366, 650), (1920, 1080)] {
    tab.resize(width, height)
    pen = tab.bounding_box(css(".pen"))
    expect pen.height >= tab.bounding_box(css(".plot")).height
    expect tab.bounding_boxes(css(".diary li, .diary b")).all(it => pen.y + pen.height <= it.y)
  }
}

test "the key names the bands and the dashed line, and fits below the notices on a small phone" {
  set_time_limit(120s)
  tab = begin_monday_by_ear()
  expect text_at(tab, ".key .green-band") == "In tune"
  expect text_at(tab, ".key .dashed-line") == "Cuts start below"
  expect text_at(tab, ".key .red-band") == "Street cut off"
  for width in [320, 705, 1121] {
    tab.resize(width, 700)
    (paper, legend) = (tab.bounding_box(css(".chart")), tab.bounding_box(css(".key")))
    expect tab.bounding_boxes(css(".diary li")).all(notice => notice.y + notice.height <= legend.y)
    for entry in tab.bounding_boxes(css(".key span")) {
      expect paper.x <= entry.x and entry.x + entry.width <= paper.x + paper.width
    }
  }
}
