// For two seconds after eight o'clock brings up a report, no click or tap does anything.
import random
import test_tabs { BrowserTab, becomes_true, css, wait }
import ./playing { Device, Silence, begin_monday, look_at, pass_minutes, point_at_second, text_at }
import ./pressing { Hand, middle_of, scrolled }
import ./speaker { Loudspeaker }

with test_tabs, Loudspeaker = Silence {}

// This starts at 7:59, and returns three seconds after eight.
fn tap_through_eight(tab: BrowserTab, button: Str) {
  place = middle_of(tab, button)
  for _ in 0..12 {
    Hand.finger.press(tab, place)
    wait(400ms)
  }

  wait(1200ms)
}

test "taps that are meant for the gate leave the report up, real or practice" {
  set_time_limit(240s)
  (width, height, button) = each(
    (390, 844, "Open the gate a little"),
    (375, 667, "Open the gate a little"),
    (375, 667, "Close the gate a little"),
  )

  tab = begin_monday(device: Device { width, height, hand: :finger })
  pass_minutes(59)
  tap_through_eight(tab, button)
  expect text_at(tab, ".when, .moment") == "Monday, 8:00 | 8:00:00"

  for _ in 0..6 { tab.press("left") }
  tab.press_in("Take over with the meters", "enter")
  tap_through_eight(tab, button)
  expect text_at(tab, ".when, .moment") == "Monday, 8:00 Practice | 8:00:00"

  tab.tap("On to Wednesday")
  expect text_at(tab, ".evening[aria-pressed=true] b") == "Wednesday"
  expect text_at(tab, ".best").starts_with("☆☆☆ 25% in tune")
}

test "the strip waits for two seconds after eight, and the keys don't" {
  set_time_limit(120s)
  tab = begin_monday()
  pass_minutes(60)
  wait(500ms)
  point_at_second(tab, 1800)
  tab.pointer_down()
  tab.pointer_up()
  expect text_at(tab, ".moment") == "8:00:00"
  tab.press("left")
  expect text_at(tab, ".moment") == "7:59:50"
  wait(2500ms)
  look_at(tab, "7:30:00")
}

fn take_over_just_before_eight(tab: BrowserTab) {
  tab.press("left")
  tab.press_in("Take over with the meters", "enter")
}

fn wait_for_the_report(tab: BrowserTab) {
  expect becomes_true(1s, () => tab.count(css(".report")) == 1)
}

// Returns the middle of each control that's in the window.
fn controls_in_sight(tab: BrowserTab, height: Int) -> List<(F64, F64)> {
  tab.bounding_boxes(css("button, .scrubber"))
    .map(it => (it.x + it.width / 2.0, it.y + it.height / 2.0))
    .filter(((_, y)) => 0.0 < y < F64(height))
}

// An hour takes seconds to play, so each round is a short practice, in a window that's drawn
// afresh.
test "no press that falls in the wait changes anything, wherever it is and whatever the window" {
  set_time_limit(240s)
  hand = each(Hand.finger, Hand.mouse)
  var dice = random.new(Int(hand))
  tab = begin_monday(device: Device { width: 1280, height: 800, hand })
  pass_minutes(60)
  for round in 0..8 {
    (width, height) =
      (320 + dice.below(if round % 2 == 0 { 130 } else { 1600 }), 550 + dice.below(500))
    tab.resize(width, height)
    take_over_just_before_eight(tab)
    wait_for_the_report(tab)
    report = tab.screen()
    late = Duration.from_ms([0, 1999].get(round) else dice.below(2000))
    wait(late)
    for scroll in [-2000.0, 500.0] {
      tab.scroll_by(css("html"), 0.0, scroll)
      for place in controls_in_sight(tab, height) {
        hand.press(tab, place)
        expect tab.screen() == report and tab.is_focused(css(".report h2"))
      }
    }

    if width < 450 { expect scrolled(tab) > 0.0 }

    // All those presses have made the wait no longer.
    wait(2s - late)
    tab.scroll_by(css("html"), 0.0, -2000.0)
    hand.press(tab, middle_of(tab, if round % 2 == 0 { "Mute" } else { "Unmute" }))
    expect tab.screen() != report
  }
}

test "a press that begins before the wait is over does nothing, however late it ends" {
  set_time_limit(240s)
  hand = each(Hand.finger, Hand.mouse)
  tab = begin_monday(device: Device { width: 1280, height: 800, hand })
  pass_minutes(60)
  for (begins_before_eight, held) in [(true, 0s), (true, 3s), (false, 3s)] {
    take_over_just_before_eight(tab)

    // Mute is in the same place on both screens.
    if begins_before_eight { hand.put_down(tab, middle_of(tab, "Mute")) }
    wait_for_the_report(tab)
    report = tab.screen()
    if not begins_before_eight { hand.put_down(tab, middle_of(tab, css(".plot"))) }
    wait(held)
    hand.lift(tab)
    expect tab.screen() == report
  }
}

test "a drag of the gate that's still going on after the wait leaves the report as it is" {
  set_time_limit(120s)
  tab = begin_monday(device: Device { width: 390, height: 844, hand: :finger })
  pass_minutes(59)
  wait(2500ms)
  (x, y) = middle_of(tab, "Water gate")
  Hand.finger.put_down(tab, (x, y))
  Hand.finger.slide_to(tab, (x + 40.0, y))
  expect tab.value("Water gate") != "56"
  wait(3s)
  report = tab.screen()
  Hand.finger.slide_to(tab, (x - 40.0, y))
  Hand.finger.lift(tab)
  expect text_at(tab, ".when, .moment") == "Monday, 8:00 | 8:00:00" and tab.screen() == report
}
