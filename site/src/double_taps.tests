// For a second after a click or a tap changes the screen, another within 40 pixels does nothing.
import test_tabs { BrowserTab, css, wait }
import ./playing { Silence, look_at, pass_minutes, play_to_the_report, text_at }
import ./pressing { Hand, begin_in, middle_of }
import ./speaker { Loudspeaker }

with test_tabs, Loudspeaker = Silence {}

fn press_twice(tab: BrowserTab, hand: Hand, place: (F64, F64), gap: Duration) {
  hand.press(tab, place)
  wait(gap)
  hand.press(tab, place)
}

fn paused_at_one_minute_past(width: Int, height: Int) -> BrowserTab {
  tab = begin_in(width, height, :finger)
  pass_minutes(1)
  tab.tap("Pause")
  tab
}

test "a double tap on Carry on leaves the gate alone" {
  set_time_limit(120s)
  (width, height) = each((375, 667), (360, 640), (390, 664))
  gap = each(200ms, 500ms)
  tab = paused_at_one_minute_past(width, height)
  press_twice(tab, :finger, middle_of(tab, "Carry on"), gap)
  expect tab.value("Water gate") == "56"
  wait(5s - gap)
  expect text_at(tab, "time, .figure") == "7:02 | 50.00 Hz"
}

test "a second tap that comes a second and a half after Carry on does set the gate" {
  set_time_limit(120s)
  tab = paused_at_one_minute_past(375, 667)
  press_twice(tab, :finger, middle_of(tab, "Carry on"), 1500ms)
  expect tab.value("Water gate") == "93"
}

test "taps far from Carry on count at once, however quick they are" {
  set_time_limit(120s)
  tab = paused_at_one_minute_past(375, 667)
  tab.tap("Carry on")
  for setting in ["54", "52", "50", "48"] {
    wait(200ms)
    tab.tap("Close the gate a little")
    expect tab.value("Water gate") == setting
  }
}

test "a double press that gives up a practice, or leaves its report, keeps the place" {
  set_time_limit(240s)
  (width, height, hand) = each((390, 844, Hand.finger), (375, 667, :finger), (1920, 950, :mouse))
  tab = begin_in(width, height, hand)
  play_to_the_report(60)
  for gap in [200ms, 500ms] {
    look_at(tab, "7:30:00")
    tab.click("Take over with the meters")
    tab.press("p")
    wait(1s)
    press_twice(tab, hand, middle_of(tab, "Give up this practice"), gap)
    expect text_at(tab, ".when, .moment") == "Monday, 7:30 | 7:30:00"
    if width != 375 { continue }

    tab.press_in("Take over with the meters", "enter")
    pass_minutes(30)
    wait(3s)
    back = tab.bounding_box("Back to the real evening")
    press_twice(tab, hand, (back.x + back.width / 2.0, back.y + back.height - 2.0), gap)
    expect text_at(tab, ".when, .moment") == "Monday, 8:00 | 8:00:00"
    wait(1s)
  }
}
