// A finger that goes up or down scrolls the page, and moves nothing that it happened to land on.
import random
import test_tabs { BrowserTab, css, wait }
import ./playing {
  Device, Silence, along_the_plot, begin_monday, look_at, pass_minutes, play_to_the_report, text_at,
}
import ./pressing { Hand, middle_of, scrolled }
import ./speaker { Loudspeaker }

with test_tabs, Loudspeaker = Silence {}

const slider = "[aria-label='Water gate']"

fn gate(tab: BrowserTab) -> Int { tab.value(css(slider)).to_int() else panic("it's a number") }

test "a swipe up from the gate's slider scrolls, and a tap or a sideways drag sets the gate" {
  set_time_limit(120s)
  tab = begin_monday(device: Device { width: 390, height: 664, hand: :finger })
  pass_minutes(1)
  x = tab.bounding_box(css(slider)).width - 30.0
  tab.finger_down(css(slider), x, 20.0)
  expect gate(tab) == 56
  tab.finger_move(css(slider), x, -230.0)
  expect gate(tab) == 56
  tab.finger_up()
  expect gate(tab) == 56 and scrolled(tab) > 200.0
  wait(5s)
  expect text_at(tab, "time, .figure") == "7:02 | 50.00 Hz"

  before = scrolled(tab)
  tab.finger_down(css(slider), x, 20.0)
  tab.finger_up()
  expect gate(tab) > 80
  tab.finger_down(css(slider), x, 20.0)
  tab.finger_move(css(slider), 0.0, 30.0)
  expect gate(tab) == 0
  tab.finger_up()
  expect gate(tab) == 0 and scrolled(tab) == before
}

// Swipes up or down from each control in turn. A real finger trembles first, and then slants.
fn swipe_from_each(tab: BrowserTab, controls: [Str], seed: Int) {
  var dice = random.new(seed)
  height = 400 + dice.below(150)
  tab.resize(320 + dice.below(380), height)
  page = tab.screen()
  for control in controls {
    target = css(control)
    tab.scroll_by(css("html"), 0.0, middle_of(tab, target).1 - F64(height) / 2.0)
    (box, before) = (tab.bounding_box(target), scrolled(tab))
    (x, y) = (box.width * (0.1 + 0.8 * dice.float()), box.height / 2.0)
    is_at_the_foot = tab.bounding_box(css("html")).height - before < F64(height + 1)
    down = if is_at_the_foot or (before > 0.0 and seed % 2 == 0) { 80.0 } else { -80.0 }
    tab.finger_down(target, x, y)
    expect tab.screen() == page
    tremble = dice.float() * 20.0 - 10.0
    for (dx, dy) in [(tremble, 0.0), (dice.float() * 80.0 - 40.0, down)] {
      tab.finger_move(target, x + dx, y + dy)
      expect tab.screen() == page
    }

    tab.finger_up()
    expect tab.screen() == page

    // The browser doesn't scroll for a finger whose first 15 pixels are mostly sideways.
    if tremble.abs() <= 5.0 { expect scrolled(tab) != before }
  }
}

test "a swipe up or down scrolls, and at no point changes anything, whatever it starts on" {
  set_time_limit(240s)
  tab = begin_monday(device: Device { width: 390, height: 664, hand: :finger })
  for seed in 0..10 {
    swipe_from_each(tab, [slider, ".winch button:last-child", ".diesel .lever", ".plot"], seed)
  }

  play_to_the_report(60)
  for seed in 0..10 { swipe_from_each(tab, [".scrubber", ".listen"], seed) }
}

test "a finger's sideways drag sets the gate just where the mouse would" {
  set_time_limit(120s)
  width = each(320, 1280)
  tab = begin_monday(device: Device { width, height: 800, hand: :finger })
  box = tab.bounding_box(css(slider))
  var dice = random.new(0)
  for round in 0..12 {
    from = box.width * (0.1 + 0.8 * dice.float())

    // A short drag is for fine tuning, and a long one may go past either end.
    far = if round < 2 { 17.0 } else { F64(20 + dice.below(150)) }
    to = (from + (if round % 2 == 0 { far } else { -far })).clamp(-box.x, F64(width - 1) - box.x)
    var settings = List<Int>()
    for hand in Hand.all {
      tab.type("Water gate", "56")
      hand.put_down(tab, (box.x + from, box.y + 20.0))
      hand.slide_to(tab, (box.x + to, box.y + 25.0))
      settings.push(gate(tab))
      hand.lift(tab)
      settings.push(gate(tab))
    }

    expect settings.all(it => (it - settings[3]).abs() <= 1)
  }
}

test "a finger that goes only 14 pixels sideways works the gate or the strip as it lifts" {
  set_time_limit(120s)
  tab = begin_monday(device: Device { width: 390, height: 844, hand: :finger })

  // The handle is 17.6 pixels wide, and stays within the slider.
  handle = 8.8 + 0.56 * (tab.bounding_box(css(slider)).width - 17.6)
  tab.finger_down(css(slider), handle, 22.0)
  tab.finger_move(css(slider), handle + 14.0, 22.0)
  expect gate(tab) == 56
  tab.finger_up()
  expect gate(tab) == 62

  play_to_the_report(60)
  look_at(tab, "7:10:00")
  half_past = along_the_plot(tab, 1800)
  tab.finger_down(css(".scrubber"), half_past, 30.0)
  tab.finger_move(css(".scrubber"), half_past + 14.0, 30.0)
  expect text_at(tab, ".moment") == "7:10:00"
  tab.finger_up()
  expect text_at(tab, ".moment") == "7:32:40"
}
