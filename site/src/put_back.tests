import test_tabs { BrowserTab, css, wait }
import ./playing {
  Silence, begin_monday, begin_monday_by_ear, figure, idle_findings, look_at, pass_minutes,
  play_to_the_report, text_at,
}
import ./sent
import ./speaker { Loudspeaker }

with test_tabs, Loudspeaker = Silence {}

fn dark_count(tab: BrowserTab) -> Int { tab.count(css(".island .street:not(.lit)")) }

fn pass_seconds(seconds: Int) { wait(50ms * seconds) }

// Lets this many seconds pass, and expects the streets to change in just the last of them.
fn expect_dark_after(tab: BrowserTab, seconds: Int, dark: Int) {
  before = dark_count(tab)
  tab.set_frame_rate(20)
  pass_seconds(seconds - 1)
  expect dark_count(tab) == before
  pass_seconds(1)
  expect dark_count(tab) == dark and dark != before
  tab.set_frame_rate(4)
}

fn findings(tab: BrowserTab) -> Text { text_at(tab, ".finding h3") }

fn demand(tab: BrowserTab) -> Text { text_at(tab, ".meters dl div:last-child dd") }

test "Quarry Road's button lights it at once, and it can be cut off again" {
  set_time_limit(120s)
  tab = begin_monday()
  pass_minutes(25)
  expect dark_count(tab) == 1 and text_at(tab, ".figure") == "49.62 Hz" and demand(tab) == "48 kW"
  tab.click("Put back Quarry Road")
  expect dark_count(tab) == 0 and text_at(tab, ".figure") == "49.62 Hz" and demand(tab) == "55 kW"
  pass_seconds(295)
  expect_dark_after(tab, 4, 1)
  pass_minutes(31)
  expect text_at(tab, ".report .stars") == "☆☆☆"
  expect findings(tab)
    == "The town clock is 69.06 s slow | In tune for 24% of the hour | 7 power cuts"
  expect tab.is_visible("Quarry Road, 7:16 to 7:25") and tab.count(css(".posted")) == 0

  // The cut began at 979 s past seven, and the strip's band runs from there to 1,500 s.
  expect tab.attribute(css(".outage[x='979']"), "width") == "521"
}

test "a lit street's key does nothing, nor does a key that's pressed or held on low mains" {
  set_time_limit(120s)
  tab = begin_monday()
  pass_minutes(2)
  before = tab.screen()
  tab.press("1")
  expect tab.screen() == before

  pass_seconds(22 * 60 + 40)
  tab.key_down("1")
  expect text_at(tab, ".figure") == "49.46 Hz" and dark_count(tab) == 1
  pass_seconds(20)
  tab.key_repeat("1")
  tab.key_up("1")
  expect_dark_after(tab, 45, 0)
  pass_minutes(35)
  expect findings(tab) == idle_findings
}

test "4 puts Manse Brae back with its heaters, and the rest follow a minute apart" {
  set_time_limit(120s)
  tab = begin_monday()
  pass_minutes(46)

  // These three are out of turn, and the hall is lit.
  for key in ["1", "2", "3", "5"] { tab.press(key) }
  expect dark_count(tab) == 4 and demand(tab) == "15 kW"
  tab.press("4")
  expect text_at(tab, ".street:not(.lit) .name") == "Quarry Road | Boatyard Lane | Shore Street"
  expect text_at(tab, ".heaters strong") == "27 kW" and demand(tab) == "48 kW"
  for dark in [2, 1, 0] { expect_dark_after(tab, 60, dark) }
  pass_minutes(11)
  expect findings(tab)
    == "The town clock is 79.08 s slow | In tune for 29% of the hour | 7 power cuts"
  expect tab.is_visible("Highest: 50.81 Hz, 28 cents sharp")
}

// Returns the report of a Monday by ear, with Manse Brae put back at 7:46:00 and Shore Street at
// 7:46:30.
fn report_of_two_put_back() -> BrowserTab {
  tab = begin_monday_by_ear()
  pass_minutes(46)
  tab.press("4")
  pass_seconds(30)
  tab.press("3")
  for dark in [1, 0] { expect_dark_after(tab, 60, dark) }
  play_to_the_report(12)
  tab
}

test "putting streets back keeps All by ear, ends their cuts there and strikes no breaker" {
  set_time_limit(120s)
  tab = report_of_two_put_back()
  expect findings(tab)
    == "The town clock is 82.66 s slow | In tune for 31% of the hour | 7 power cuts"
  expect tab.is_visible("All by ear") and tab.is_visible("Shore Street, 7:41 to 7:46")
  expect sent.struck_since(1).count(it => it.starts_with("breaker")) == 7
}

test "looking back and taking over treat putting a street back as any other move" {
  set_time_limit(240s)
  tab = report_of_two_put_back()
  look_at(tab, "7:46:00")
  before = tab.screen()
  tab.press("4")
  expect dark_count(tab) == 4 and figure(tab, "Demand") == "15 kW" and tab.screen() == before
  look_at(tab, "7:46:10")
  expect dark_count(tab) == 3

  for (time, puts_back, error) in [
    ("7:46:10", false, "79.08"), ("7:46:00", false, "67.56"), ("7:46:00", true, "79.08"),
  ] {
    look_at(tab, time)
    tab.click("Take over with the meters")
    if puts_back { tab.press("4") }
    play_to_the_report(14)
    expect tab.is_visible("The town clock is {error} s slow")
    tab.click("Back to the real evening")
  }
}

test "the pause's sheet lists the streets' keys, which do nothing there" {
  set_time_limit(120s)
  tab = begin_monday()
  pass_minutes(46)
  tab.click("Pause")
  expect text_at(tab, "dialog dt, dialog dd").ends_with(
    "Put back Quarry Road | 1 | Put back Boatyard Lane | 2 | Put back Shore Street | 3 | "
      + "Put back Manse Brae | 4 | Put back Hall Square | 5"
  )

  tab.press("4")
  tab.click("Carry on")
  expect dark_count(tab) == 4
  expect_dark_after(tab, 49, 3)
  pass_minutes(14)
  expect findings(tab) == idle_findings
}

test "each street's number puts it back, even from the gate's slider, and the choir sings again" {
  tab = begin_monday()
  tab.type("Water gate", "0")
  pass_minutes(6)
  tab.type("Water gate", "100")
  pass_minutes(3)
  expect dark_count(tab) == 5
  for number in reverse 1..=5 {
    for modifier in ["ctrl+", "meta+", "alt+"] { tab.press("{modifier}{number}") }
    expect dark_count(tab) == number
    tab.press_in("Water gate", "{number}")
    expect dark_count(tab) == number - 1
    expect sent.latest().is_hall_lit
  }
}
