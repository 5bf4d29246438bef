// What the page tests share.
import test_tabs { BrowserTab, css, open_tab, wait }
import ./sound/scene { Scene }
import ./speaker { Loudspeaker }

pub data Silence {}

pub Silence is Loudspeaker {
  fn switch_on(self) {}

  fn play(self, _scene: Scene, _is_muted: Bool) {}
}

// A frame is five seconds on the island, which keeps a whole evening quick to test.
pub fn open_the_page() -> BrowserTab {
  tab = open_tab("/")
  tab.set_frame_rate(4)
  tab
}

pub fn begin_monday() -> BrowserTab {
  tab = open_the_page()
  tab.click("Play with the meters")
  tab
}

pub fn begin_monday_by_ear() -> BrowserTab {
  tab = open_the_page()
  tab.click("Play by ear")
  tab
}

pub fn pass_minutes(minutes: Int) { wait(3s * minutes) }

pub fn text_at(tab: BrowserTab, selector: Str) -> Text { tab.texts(css(selector)).join(" | ") }

// Each pair is a minute, and where the gate is set then.
const monday_plan = [
  (4, 64), (9, 56), (14, 68), (19, 74), (22, 62), (24, 56), (27, 70), (32, 56), (39, 80), (40, 100),
  (45, 75), (46, 56), (50, 64), (55, 56),
]

pub fn keep_monday_for_two_stars(tab: BrowserTab) {
  var now = 0
  for (minute, setting) in monday_plan {
    pass_minutes(minute - now)
    tab.type("Water gate", "{setting}")
    now = minute
  }

  pass_minutes(60 - now)
}
