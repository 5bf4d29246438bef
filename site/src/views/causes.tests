import test_tabs { css }
import ../playing {
  Silence, along_the_plot, begin_evening, begin_monday, diesel_report, idle_report, line,
  pass_minutes, text_at,
}
import ../speaker { Loudspeaker }

with test_tabs, Loudspeaker = Silence {}

// A postponement of one second falls between the usual points.
expect points([9000, 9000, 9000, 0, 9000, 9000, 9000]) == "0,-9000 2,-9000 3,0 4,-9000 5,-9000 "

test "the idle evening's strip has a level supply, and the two loads that nobody announced" {
  set_time_limit(120s)
  tab = idle_report()
  expect text_at(tab, ".unannounced li") == "7:19 Unannounced 6 kW | 7:50 Unannounced 8 kW"
  expect text_at(tab, ".diary .notice") == "Supper | A late job | The ferry's in | Tea break"
  expect line(tab, "supply").words().all(point => point.ends_with(",-56000"))
  expect line(tab, "supply").ends_with(" 3600,-56000 ")

  // The first kettle goes on at 7:04, while the mains are still at 50 Hz.
  expect line(tab, "demand").contains(" 239,-56000 240,-58000 ")
  expect tab.count(css(".lane li")) == 0
  expect text_at(tab, ".key span")
    == "In tune | Cuts start below | Street cut off | Supply | Demand | Diesel on | Heaters postponed"
}

test "the strip has the diesel on until its fuel ran out, and the heaters off until they were cold" {
  set_time_limit(120s)
  tab = diesel_report()
  expect text_at(tab, ".lane li") == "Diesel on, 7:10 to 7:40 | Heaters postponed, 7:11 to 7:19"
  plot = tab.bounding_box(css(".plot"))
  for (lane, from, until) in [(".diesel-on li", 600, 2400), (".heaters-postponed li", 660, 1140)] {
    bar = tab.bounding_box(css(lane))
    expect bar.x.is_near(plot.x + along_the_plot(tab, from), 0.1)
    expect bar.width.is_near(along_the_plot(tab, until - from), 0.1)
  }

  expect line(tab, "supply").contains(" 1200,-96000 ")

  // The tea break comes while the mains are sharp, so it draws over 120 kW.
  expect text_at(tab, ".power .scale") == "140 kW | 70 kW | 0 kW"
  expect tab.attribute(css(".power svg"), "viewBox") == "0 -140000 3600 140000"
}

test "during play, the strip has none of the causes" {
  tab = begin_monday()
  tab.press("d")
  pass_minutes(1)
  expect tab.count(css(".power, .lane, .unannounced")) == 0 and tab.count(css(".key span")) == 3
}

test "no notice runs into another or off the paper, on any evening and in each layout" {
  set_time_limit(120s)
  tab = begin_evening(each(Evening.all), is_by_ear: true)
  pass_minutes(60)
  for width in [320, 705, 1121] {
    tab.resize(width, 700)
    paper = tab.bounding_box(css(".chart"))
    labels = tab.bounding_boxes(css(".chart b, .unannounced .label, .scale, .level, .key span"))
    for label in labels {
      expect paper.x <= label.x and label.x + label.width <= paper.x + paper.width
    }

    notices = tab.bounding_boxes(css(".diary b, .unannounced .label, .key span, .pen"))
    expect notices.all(one => notices.count(other => one.overlaps(other)) == 1)
  }
}
