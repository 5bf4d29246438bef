// What the page tests share.
import test_tabs { BrowserTab, css, open_blank_tab, wait }
import ./pressing { Hand }
import ./rules/evenings { Evening }
import ./sound/scene { Scene }
import ./speaker { Loudspeaker }

pub data Silence {}

pub Silence is Loudspeaker {
  fn switch_on(self) {}

  fn play(self, _scene: Scene, _is_muted: Bool) {}
}

// This is a window of a given size. It has a touch screen if it's for a finger.
pub data Device { width: Int, height: Int, hand: Hand }

pub fn open_the_page(device: Device? = none) -> BrowserTab {
  tab = open_blank_tab()
  if device is some(it) {
    if it.hand == :finger { tab.add_touch_screen() }
    tab.resize(it.width, it.height)
  }

  load_the_page(tab)
  tab
}

// A frame is five seconds on the island, which keeps a whole evening quick to test.
pub fn load_the_page(tab: BrowserTab) {
  tab.visit("/")
  tab.set_frame_rate(4)
}

pub fn choose_evening(tab: BrowserTab, evening: Evening) {
  tab.click(css(".evening b", text: evening.day))
}

pub fn begin_evening(
  evening: Evening,
  is_by_ear: Bool = false,
  device: Device? = none,
) -> BrowserTab {
  tab = open_the_page(device: device)
  if evening != :monday { choose_evening(tab, evening) }
  button = if is_by_ear { "Play by ear" } else { "Play with the meters" }

  // A test with its own device begins by a key, so that no press has come before its own.
  if device is none { tab.click(button) } else { tab.press_in(button, "enter") }
  tab
}

pub fn begin_monday(device: Device? = none) -> BrowserTab { begin_evening(:monday, device: device) }

pub fn begin_monday_by_ear() -> BrowserTab { begin_evening(:monday, is_by_ear: true) }

pub fn pass_minutes(minutes: Int) { wait(3s * minutes) }

// For a second after a press has changed the screen, another that's near it does nothing.
pub fn wait_out_the_change() { wait(1s) }

// A report takes no click or tap for its first two seconds.
pub fn play_to_the_report(minutes: Int) {
  pass_minutes(minutes)
  wait(2s)
}

pub fn text_at(tab: BrowserTab, selector: Str) -> Text { tab.texts(css(selector)).join(" | ") }

// Returns the points of one of the strip's lines, such as "trace" or "supply".
pub fn line(tab: BrowserTab, name: Str) -> Text {
  tab.attribute(css("polyline.{name}"), "points") else panic("a line has points")
}

// Returns the report of a Monday that was played by ear, with no control touched.
pub fn idle_report() -> BrowserTab {
  tab = begin_monday_by_ear()
  play_to_the_report(60)
  tab
}

// Returns the report of a Monday with the diesel started at 7:10, and the heaters postponed at
// 7:11.
pub fn diesel_report() -> BrowserTab {
  tab = begin_monday()
  pass_minutes(10)
  tab.press("d")
  pass_minutes(1)
  tab.press("h")
  play_to_the_report(49)
  tab
}

pub const idle_findings =
  "The town clock is 67.56 s slow | In tune for 25% of the hour | 7 power cuts"

// Clicks on a report's strip, at a time such as "7:16:00".
pub fn look_at(tab: BrowserTab, time: Str) {
  parts = time.split(':').list().filter_map(part => part.to_int())
  point_at_second(tab, (parts[0] - 7) * 3600 + parts[1] * 60 + parts[2])
  tab.pointer_down()
  tab.pointer_up()
  expect text_at(tab, ".moment") == time
}

pub fn point_at_second(tab: BrowserTab, second: Int) {
  tab.point_at(css(".scrubber"), along_the_plot(tab, second), 30.0)
}

// Returns how many pixels along the pitch's plot a second is.
pub fn along_the_plot(tab: BrowserTab, second: Int) -> F64 {
  tab.bounding_box(css(".plot")).width * F64(second) / 3600.0
}

// Returns what a report gives for one of the moment's figures.
pub fn figure(tab: BrowserTab, name: Str) -> Text {
  all = tab.texts(css(".figures > div"))
  all.filter_map(it => it.strip_prefix("{name} ").map(rest => Text(rest))).join(" | ")
}

// Plays from seven o'clock to the report. Each pair is a minute, and where the gate is set then.
pub fn work_the_gate(tab: BrowserTab, plan: [(Int, Int)]) {
  var now = 0
  for (minute, setting) in plan {
    pass_minutes(minute - now)
    tab.type("Water gate", "{setting}")
    now = minute
  }

  play_to_the_report(60 - now)
}

pub fn keep_monday_for_two_stars(tab: BrowserTab) {
  work_the_gate(tab, [
    (4, 64), (9, 56), (14, 68), (19, 74), (22, 62), (24, 56), (27, 70), (32, 56), (39, 80),
    (40, 100), (45, 75), (46, 56), (50, 64), (55, 56),
  ])
}
