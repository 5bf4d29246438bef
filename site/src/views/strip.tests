import test_tabs { BrowserTab, css }
import ../playing { Silence, along_the_plot, figure, idle_report, point_at_second, text_at }
import ../speaker { Loudspeaker }

with test_tabs, Loudspeaker = Silence {}

fn is_marked(tab: BrowserTab, time: Str, second: Int) -> Bool {
  (pen, plot) = (tab.bounding_box(css(".pen")), tab.bounding_box(css(".plot")))
  text_at(tab, ".moment") == time
    and tab.attribute(css(".pen"), "aria-valuetext") == time
    and (pen.x + pen.width / 2.0).is_near(plot.x + along_the_plot(tab, second), 1.0)
}

test "a click or a drag chooses the nearest ten seconds, and the pen marks them" {
  set_time_limit(120s)
  tab = idle_report()
  expect is_marked(tab, "8:00:00", 3600)
  point_at_second(tab, 957)
  expect is_marked(tab, "8:00:00", 3600)
  tab.pointer_down()
  expect is_marked(tab, "7:16:00", 960)

  point_at_second(tab, 2583)
  expect is_marked(tab, "7:43:00", 2580) and figure(tab, "Pitch").starts_with("46.83 Hz")
  expect text_at(tab, ".diary .current .notice") == "Tea break"
  for (second, time, stop) in [(3640, "8:00:00", 3600), (-150, "7:00:00", 0)] {
    point_at_second(tab, second)
    expect is_marked(tab, time, stop)
  }

  tab.pointer_up()
  point_at_second(tab, 600)
  tab.right_click(css(".scrubber"))
  expect is_marked(tab, "7:00:00", 0)

  // The arrows still work afterward.
  tab.press("right")
  expect is_marked(tab, "7:00:10", 10)
}

test "a finger taps or drags along the strip, and can still scroll the page from it" {
  set_time_limit(120s)
  tab = idle_report()
  tab.resize(390, 800)
  strip = css(".scrubber")
  tab.finger_down(strip, along_the_plot(tab, 1800), 30.0)
  tab.finger_up()
  expect is_marked(tab, "7:30:00", 1800)

  tab.finger_down(strip, along_the_plot(tab, 1500), 30.0)
  tab.finger_move(strip, along_the_plot(tab, 600), 40.0)
  expect is_marked(tab, "7:10:00", 600)
  tab.finger_up()

  top = tab.bounding_box(strip).y
  tab.finger_down(strip, along_the_plot(tab, 3000), 30.0)
  tab.finger_move(strip, along_the_plot(tab, 3050), -120.0)
  tab.finger_up()
  expect is_marked(tab, "7:10:00", 600) and tab.bounding_box(strip).y < top
}
