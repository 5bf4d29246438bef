// For a second after a click or a tap changes the screen, another within 40 pixels does nothing.
import random
import test_tabs { BrowserTab, wait }
import ./playing {
  Device, Silence, begin_monday, look_at, open_the_page, pass_minutes, play_to_the_report, text_at,
  wait_out_the_change,
}
import ./pressing { Hand, middle_of }
import ./speaker { Loudspeaker }

with test_tabs, Loudspeaker = Silence {}

fn press_twice(tab: BrowserTab, hand: Hand, place: (F64, F64), gap: Duration) {
  hand.press(tab, place)
  wait(gap)
  hand.press(tab, place)
}

fn paused_at_one_minute_past(width: Int, height: Int) -> BrowserTab {
  tab = begin_monday(device: Device { width, height, hand: :finger })
  pass_minutes(1)
  tab.tap("Pause")
  tab
}

test "a double tap on Carry on leaves the gate alone" {
  set_time_limit(120s)
  (width, height) = each((375, 667), (360, 640), (390, 664))
  gap = each(200ms, 500ms)
  tab = paused_at_one_minute_past(width, height)
  press_twice(tab, :finger, middle_of(tab, "Carry on"), gap)
  expect tab.value("Water gate") == "56"
  wait(5s - gap)
  expect text_at(tab, "time, .figure") == "7:02 | 50.00 Hz"
}

test "a second tap that comes a second and a half after Carry on does set the gate" {
  set_time_limit(120s)
  tab = paused_at_one_minute_past(375, 667)
  press_twice(tab, :finger, middle_of(tab, "Carry on"), 1500ms)
  expect tab.value("Water gate") == "92"
}

test "taps far from Carry on count at once, however quick they are" {
  set_time_limit(120s)
  tab = paused_at_one_minute_past(375, 667)
  tab.tap("Carry on")
  for setting in ["54", "52", "50", "48"] {
    wait(200ms)
    tab.tap("Close the gate a little")
    expect tab.value("Water gate") == setting
  }
}

test "a double press that gives up a practice, or leaves its report, keeps the place" {
  set_time_limit(240s)
  (width, height, hand) = each((390, 844, Hand.finger), (375, 667, :finger), (1920, 950, :mouse))
  tab = begin_monday(device: Device { width, height, hand })
  play_to_the_report(60)
  for gap in [200ms, 500ms] {
    look_at(tab, "7:30:00")
    tab.click("Take over with the meters")
    tab.press("p")
    wait_out_the_change()
    press_twice(tab, hand, middle_of(tab, "Give up this practice"), gap)
    expect text_at(tab, ".when, .moment") == "Monday, 7:30 | 7:30:00"
    if width != 375 { continue }

    tab.press_in("Take over with the meters", "enter")
    play_to_the_report(30)
    back = tab.bounding_box("Back to the real evening")
    press_twice(tab, hand, (back.x + back.width / 2.0, back.y + back.height - 2.0), gap)
    expect text_at(tab, ".when, .moment") == "Monday, 8:00 | 8:00:00"
    wait_out_the_change()
  }
}

// This stands for the pause's backdrop, among the buttons' labels.
const outside_the_sheet = "outside"

// Changes the screen in a window that's drawn afresh, and then presses all around that place.
fn change_and_fumble(tab: BrowserTab, hand: Hand, target: Str, seed: Int) {
  var dice = random.new(seed)
  (width, height) =
    (320 + dice.below(if seed % 3 == 0 { 1600 } else { 130 }), 550 + dice.below(500))
  tab.resize(width, height)
  (x, y) = if target == outside_the_sheet {
    (4.0, F64(dice.below(height)))
  } else {
    tab.hover(target)
    box = tab.bounding_box(target)
    (
      box.x + box.width * (0.2 + 0.6 * dice.float()),
      box.y + box.height * (0.2 + 0.6 * dice.float()),
    )
  }

  before = tab.screen()
  hand.press(tab, (x, y))
  expect tab.screen() != before

  late = Duration.from_ms(if seed % 4 == 0 { 999 } else { dice.below(1000) })
  wait(late)
  after = tab.screen()
  for (dx, dy) in [(0.0, 0.0), (39.5, 0.0), (-39.5, 0.0), (0.0, 39.5), (0.0, -39.5), (28.0, 28.0)] {
    if not (0.0 <= x + dx < F64(width) and 0.0 <= y + dy < F64(height)) { continue }
    hand.press(tab, (x + dx, y + dy))
    expect tab.screen() == after
  }

  wait(1s - late)
}

test "no press near one that changed the screen changes anything for a second, whatever the window" {
  set_time_limit(600s)
  (hand, way_on) = each((Hand.finger, "Play Monday again"), (Hand.mouse, "On to Wednesday"))
  tab = open_the_page(device: Device { width: 1280, height: 800, hand })
  var seed = 100 * Int(hand)
  for _ in 0..2 {
    for target in [
      "Play with the meters", "Pause", "Carry on", "Pause", outside_the_sheet, "Pause",
      "Give up this evening", "Play by ear", "Pause", "Give up this evening",
    ] {
      seed += 1
      change_and_fumble(tab, hand, target, seed)
    }
  }

  tab.click("Play with the meters")
  play_to_the_report(60)
  for take_over in ["Take over with the meters", "Take over by ear"] {
    for _ in 0..12 { tab.press("left") }
    for target in [take_over, "Pause", "Give up this practice", take_over] {
      seed += 1
      change_and_fumble(tab, hand, target, seed)
    }

    play_to_the_report(2)
    change_and_fumble(tab, hand, "Back to the real evening", seed)
  }

  change_and_fumble(tab, hand, way_on, seed)
}

// Any press outside the pause's sheet closes it, so that shows whether one counted.
test "a press counts just when it's over 40 pixels away, or begins a second or more later" {
  set_time_limit(120s)
  hand = each(Hand.finger, Hand.mouse)
  tab = begin_monday(device: Device { width: 1280, height: 800, hand })
  box = tab.bounding_box("Pause")
  (x, y) = (box.x.round() + 10.0, box.y.round() + 10.0)
  for (dx, dy, late, counts) in [
    (0.0, 0.0, 0ms, false), (0.0, 40.0, 200ms, false), (0.0, 41.0, 0ms, true),
    (-24.0, 32.0, 999ms, false), (-30.0, 30.0, 200ms, true), (0.0, 0.0, 1s, true),
  ] {
    hand.press(tab, (x, y))
    wait(late)
    hand.put_down(tab, (x + dx, y + dy))
    if not counts { wait_out_the_change() }
    hand.lift(tab)
    expect tab.is_visible("Carry on") != counts
    if not counts { tab.press("p") }
    wait_out_the_change()
  }
}

test "each change has its own wait, which neither an ignored press nor a later change alters" {
  set_time_limit(120s)
  tab = begin_monday(device: Device { width: 1280, height: 800, hand: :finger })
  pause = middle_of(tab, "Pause")
  Hand.finger.press(tab, pause)
  wait(200ms)
  tab.tap("Carry on")
  wait(700ms)
  Hand.finger.press(tab, pause)
  expect not tab.is_visible("Carry on")
  wait(100ms)
  Hand.finger.press(tab, pause)
  expect tab.is_visible("Carry on")
}

test "the keys are never held up, and a screen that one changes starts no wait" {
  set_time_limit(120s)
  tab = begin_monday(device: Device { width: 1280, height: 800, hand: :mouse })
  press_twice(tab, :mouse, middle_of(tab, "Pause"), 200ms)
  tab.press("enter")
  tab.press("right")
  expect tab.value("Water gate") == "58"

  tab.click("Open the gate a little")
  for key in ["p", "p"] { tab.press(key) }
  tab.click("Open the gate a little")
  expect tab.value("Water gate") == "62"
}
