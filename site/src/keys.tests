import test_tabs { BrowserTab, css }
import ./game { Phase }
import ./playing { Silence, open_the_page, pass_minutes, text_at }
import ./sent
import ./speaker { Loudspeaker }

with test_tabs, Loudspeaker = Silence {}

fn open_at(screen: Phase) -> BrowserTab {
  tab = open_the_page()
  tab.click(if screen == :welcome { "Just right" } else { "Play with the meters" })

  // The browser itself moves a slider that has the focus, whatever is held with the arrow.
  if screen == :playing { tab.focus("Cover the meters") }
  if screen == :paused { tab.click("Pause") }
  if screen == :report {
    pass_minutes(60)

    // This leaves the moment room to move either way.
    tab.press("left")
  }

  tab
}

// This includes what's behind a dialog.
fn state_of(tab: BrowserTab) -> (Text, Text, Bool) {
  gate = if tab.count(css(".gate")) > 0 { tab.value(css(".gate input")) } else { "" }
  (text_at(tab, "button, .moment"), gate, sent.is_muted())
}

test "each key works on just its own screens, and never as part of a browser's shortcut" {
  set_time_limit(120s)
  (screen, working) = each(
    (Phase.welcome, "m"),
    (Phase.playing, "right left d h t m p"),
    (Phase.paused, "m p"),
    (Phase.report, "right left m l"),
  )

  tab = open_at(screen)
  var worked = List<Text>()
  for key in Set.of((commands + report_commands).map(it => it.keys)) {
    for modifier in ["ctrl+", "meta+", ""] {
      keys = "{modifier}{key}"
      before = state_of(tab)
      tab.press(keys)
      if state_of(tab) != before { worked.push(keys) }
    }
  }

  expect worked.join(" ") == working
}

test "a held P pauses once, and carries on once" {
  tab = open_at(:playing)
  for is_paused in [true, false] {
    tab.key_down("p")
    tab.key_repeat("p")
    tab.key_up("p")
    expect tab.is_visible("Carry on") == is_paused
  }
}

test "a held arrow keeps moving the moment, unless it was already down at eight o'clock" {
  set_time_limit(120s)
  tab = open_at(:playing)
  tab.key_down("left")
  pass_minutes(60)
  tab.key_repeat("left")
  tab.key_up("left")
  expect text_at(tab, ".moment") == "8:00:00"

  tab.key_down("left")
  tab.key_repeat("left")
  tab.key_up("left")
  expect text_at(tab, ".moment") == "7:59:40"
}
