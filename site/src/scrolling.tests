// A finger that goes up or down scrolls the page, and moves nothing that it happened to land on.
import test_tabs { BrowserTab, css, wait }
import ./playing { Silence, pass_minutes, text_at }
import ./pressing { begin_in, scrolled }
import ./speaker { Loudspeaker }

with test_tabs, Loudspeaker = Silence {}

const slider = "[aria-label='Water gate']"

fn gate(tab: BrowserTab) -> Int { tab.value(css(slider)).to_int() else panic("it's a number") }

test "a swipe up from the gate's slider scrolls, and a tap or a sideways drag sets the gate" {
  set_time_limit(120s)
  tab = begin_in(390, 664, :finger)
  pass_minutes(1)
  x = tab.bounding_box(css(slider)).width - 30.0
  tab.finger_down(css(slider), x, 20.0)
  expect gate(tab) == 56
  tab.finger_move(css(slider), x, -230.0)
  expect gate(tab) == 56
  tab.finger_up()
  expect gate(tab) == 56 and scrolled(tab) > 200.0
  wait(5s)
  expect text_at(tab, "time, .figure") == "7:02 | 50.00 Hz"

  before = scrolled(tab)
  tab.finger_down(css(slider), x, 20.0)
  tab.finger_up()
  expect gate(tab) > 80
  tab.finger_down(css(slider), x, 20.0)
  tab.finger_move(css(slider), 0.0, 30.0)
  expect gate(tab) == 0
  tab.finger_up()
  expect gate(tab) == 0 and scrolled(tab) == before
}
