// What the tests of clicks and taps share. A hand goes to a place in the window, whatever is there.
import test_tabs { BrowserTab, css }

pub type Hand = finger | mouse

pub fn middle_of(tab: BrowserTab, target: Str) -> (F64, F64) {
  box = tab.bounding_box(target)
  (box.x + box.width / 2.0, box.y + box.height / 2.0)
}

pub fn scrolled(tab: BrowserTab) -> F64 { -tab.bounding_box(css("html")).y }

// Returns the element that covers the window, and where a place in the window is on it.
fn on_the_topmost(tab: BrowserTab, place: (F64, F64)) -> (Text, F64, F64) {
  // A dialog's backdrop covers the window.
  topmost = css(if tab.count(css("dialog")) > 0 { "dialog" } else { "html" })
  corner = tab.bounding_box(topmost)
  (topmost, place.0 - corner.x, place.1 - corner.y)
}

pub fn Hand.put_down(self, tab: BrowserTab, place: (F64, F64)) {
  (topmost, x, y) = on_the_topmost(tab, place)
  match self {
    :finger => tab.finger_down(topmost, x, y)
    :mouse => {
      tab.point_at(topmost, x, y)
      tab.pointer_down()
    }
  }
}

pub fn Hand.slide_to(self, tab: BrowserTab, place: (F64, F64)) {
  (topmost, x, y) = on_the_topmost(tab, place)
  if self == :finger { tab.finger_move(topmost, x, y) } else { tab.point_at(topmost, x, y) }
}

pub fn Hand.lift(self, tab: BrowserTab) {
  if self == :finger { tab.finger_up() } else { tab.pointer_up() }
}

pub fn Hand.press(self, tab: BrowserTab, place: (F64, F64)) {
  @put_down(tab, place)
  @lift(tab)
}
