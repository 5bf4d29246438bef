// What the page tests share.
import test_tabs { BrowserTab, css, open_tab, wait }
import ./sound/scene { Scene }
import ./speaker { Loudspeaker }

pub data Silence {}

pub Silence is Loudspeaker {
  fn switch_on(self) {}

  fn play(self, _scene: Scene, _is_muted: Bool) {}
}

// A frame is five seconds on the island, which keeps a whole evening quick to test.
pub fn open_the_page() -> BrowserTab {
  tab = open_tab("/")
  tab.set_frame_rate(4)
  tab
}

pub fn begin_monday() -> BrowserTab {
  tab = open_the_page()
  tab.click("Play with the meters")
  tab
}

pub fn pass_minutes(minutes: Int) { wait(3s * minutes) }

pub fn text_at(tab: BrowserTab, selector: Str) -> Text { tab.texts(css(selector)).join(" | ") }
