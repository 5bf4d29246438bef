// For two seconds after eight o'clock brings up a report, no click or tap does anything.
import test_tabs { BrowserTab, css, wait }
import ./playing { Silence, look_at, pass_minutes, point_at_second, text_at }
import ./pressing { Hand, begin_in, middle_of }
import ./speaker { Loudspeaker }

with test_tabs, Loudspeaker = Silence {}

// This starts at 7:59, and returns three seconds after eight.
fn tap_through_eight(tab: BrowserTab, button: Str) {
  place = middle_of(tab, button)
  for _ in 0..12 {
    Hand.finger.press(tab, place)
    wait(400ms)
  }

  wait(1200ms)
}

test "taps that are meant for the gate leave the report up, real or practice" {
  set_time_limit(240s)
  (width, height, button) = each(
    (390, 844, "Open the gate a little"),
    (375, 667, "Open the gate a little"),
    (375, 667, "Close the gate a little"),
  )

  tab = begin_in(width, height, :finger)
  pass_minutes(59)
  tap_through_eight(tab, button)
  expect text_at(tab, ".when, .moment") == "Monday, 8:00 | 8:00:00"

  for _ in 0..6 { tab.press("left") }
  tab.press_in("Take over with the meters", "enter")
  tap_through_eight(tab, button)
  expect text_at(tab, ".when, .moment") == "Monday, 8:00 Practice | 8:00:00"

  tab.tap("On to Wednesday")
  expect text_at(tab, ".evening[aria-pressed=true] b") == "Wednesday"
  expect text_at(tab, ".best").starts_with("☆☆☆ 25% in tune")
}

test "the strip waits for two seconds after eight, and the keys don't" {
  set_time_limit(120s)
  tab = playing.begin_monday()
  pass_minutes(60)
  wait(500ms)
  point_at_second(tab, 1800)
  tab.pointer_down()
  tab.pointer_up()
  expect text_at(tab, ".moment") == "8:00:00"
  tab.press("left")
  expect text_at(tab, ".moment") == "7:59:50"
  wait(2500ms)
  look_at(tab, "7:30:00")
}
