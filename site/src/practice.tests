import test_tabs { BrowserTab, css, wait }
import ./playing {
  Silence, begin_monday, diesel_report, figure, idle_findings, idle_report, line, look_at,
  open_the_page, pass_minutes, play_to_the_report, text_at, wait_out_the_change,
}
import ./sent
import ./sound/scene { Scene }
import ./speaker { Loudspeaker }

with test_tabs, Loudspeaker = Silence {}

fn take_over_at(tab: BrowserTab, time: Str) {
  look_at(tab, time)
  tab.click("Take over with the meters")
}

fn verdict(tab: BrowserTab) -> Text { text_at(tab, ".report .stars, .report .badge, .finding h3") }

test "a practice by ear goes on just as the evening did, with the earlier trace under the towel" {
  set_time_limit(120s)
  tab = idle_report()
  expect tab.is_disabled("Take over with the meters") and tab.is_disabled("Take over by ear")
  expect text_at(tab, ".when") == "Monday, 8:00" and tab.count(css(".faint-trace")) == 0
  look_at(tab, "7:25:20")
  tab.set_frame_rate(20)
  tab.click("Take over by ear")
  expect text_at(tab, ".when") == "Monday, 7:25 Practice" and sent.times_switched_on() == 2
  expect text_at(tab, ".island figcaption") == "At 7:20 the town clock was 25.94 s slow"
  expect tab.count(css("polyline.trace, .faint-trace, .power, .unannounced, .figures, .dial")) == 0
  wait(50ms * 24)
  expect text_at(tab, ".street:not(.lit) .name") == "Quarry Road"
  wait(50ms)
  expect tab.count(css(".island .lit")) == 5

  tab.set_frame_rate(4)
  pass_minutes(35)
  expect verdict(tab) == "☆☆☆ | Practice | {idle_findings}"
  expect text_at(tab, ".when, .moment") == "Monday, 8:00 Practice | 8:00:00"
  expect sent.has_just_rung_the_bell()
}

test "a practice can be taken over again, before or after its start, and leaves the real evening be" {
  set_time_limit(240s)
  tab = idle_report()
  (real, logbook) = (line(tab, "trace"), tab.stored(:unsent, "logbook"))
  take_over_at(tab, "7:38:00")
  tab.type("Water gate", "72")
  play_to_the_report(22)
  better =
    "★☆☆ | Practice | The town clock is 2.94 s fast | In tune for 21% of the hour | 5 power cuts"
  expect verdict(tab) == better and text_at(tab, ".faint-line") == "The real evening"
  expect line(tab, "faint-trace") == real and line(tab, "trace") != real

  // Giving up returns to the practice that this one was taken over from.
  take_over_at(tab, "7:50:00")
  tab.type("Water gate", "0")
  pass_minutes(5)
  tab.press("p")
  tab.click("Give up this practice")
  expect verdict(tab) == better and text_at(tab, ".moment") == "7:50:00"
  expect figure(tab, "Gate setting") == "72%"

  take_over_at(tab, "7:45:00")
  play_to_the_report(15)
  expect verdict(tab) == better and line(tab, "faint-trace") == real
  take_over_at(tab, "7:30:00")
  pass_minutes(30)
  expect verdict(tab) == "☆☆☆ | Practice | {idle_findings}" and line(tab, "faint-trace") == real
  expect tab.stored(:unsent, "logbook") == logbook and logbook is not none
}

test "going back to the real evening forgets the practice, whose star never enters the logbook" {
  set_time_limit(240s)
  tab = idle_report()
  real = tab.screen()
  (time, gate) = each(("7:38:00", "72"), ("7:00:00", "61"))
  take_over_at(tab, time)
  tab.type("Water gate", gate)
  play_to_the_report(60)
  expect text_at(tab, ".report .stars") == "★☆☆"
  look_at(tab, "7:40:00")
  tab.press("l")
  tab.click("Back to the real evening")
  pass_minutes(1)
  expect verdict(tab) == "☆☆☆ | All by ear | {idle_findings}" and tab.screen() == real
  expect not sent.has_just_rung_the_bell()

  tab.click("Play Monday again")
  expect text_at(tab, ".best") == "☆☆☆ 25% in tune, by ear"
  expect text_at(open_the_page(), ".best") == "☆☆☆ 25% in tune, by ear"
}

test "a practice has the diesel and the heaters as they were, and drops that second's moves" {
  set_time_limit(240s)
  tab = diesel_report()
  take_over_at(tab, "7:12:00")
  expect text_at(tab, ".diesel .state, .diesel .reading") == "Warming up, 2 min to go | 28 min"
  expect text_at(tab, ".heaters .state, .heaters .reading") == "Off, and cooling | 7 min"
  tab.press("p")
  tab.click("Give up this practice")
  wait_out_the_change()

  for (time, error) in [
    ("7:12:00", "222.90 s fast"), ("7:11:00", "207.18 s fast"), ("7:10:00", "67.56 s slow"),
  ] {
    take_over_at(tab, time)
    play_to_the_report(50)
    expect tab.is_visible("The town clock is {error}") and figure(tab, "Town clock") == error
    tab.click("Back to the real evening")
  }
}

test "a practice that's given up leaves nothing behind, and the next evening is no practice" {
  set_time_limit(240s)
  tab = idle_report()
  look_at(tab, "7:38:00")
  before = tab.screen()
  for way in ["Take over by ear", "Take over with the meters"] {
    tab.click(way)
    tab.type("Water gate", "100")
    tab.press("t")
    pass_minutes(3)
    tab.click("Pause")
    expect text_at(tab, "time, dialog footer button") == "7:41 | Give up this practice | Carry on"
    tab.click("Give up this practice")
    pass_minutes(1)
    expect tab.screen() == before and tab.is_visible("All by ear")
    expect figure(tab, "Gate setting") == "56%" and figure(tab, "Pitch").starts_with("49.96 Hz")
    expect sent.latest() == Scene { jumps: 1 }
  }

  tab.click("Play Monday again")
  tab.click("Play with the meters")
  tab.type("Water gate", "61")
  expect text_at(tab, ".when") == "Monday, 7:00"
  play_to_the_report(60)
  expect verdict(tab).starts_with("★☆☆ | The town clock is 1.38 s slow")
  tab.click("On to Wednesday")
  expect text_at(tab, ".best .stars") == "★☆☆"
}

test "taking over while listening starts at the second that was reached" {
  set_time_limit(120s)
  tab = idle_report()
  look_at(tab, "7:59:00")
  tab.press("l")
  wait(750ms)
  tab.click("Take over with the meters")
  wait(1s)
  tab.press("p")
  tab.click("Give up this practice")
  expect text_at(tab, ".moment") == "7:59:15" and tab.is_visible("Listen from here")

  // A practice's report leads on to the next evening, as the real one's does.
  tab.click("Take over by ear")
  play_to_the_report(1)
  tab.click("On to Wednesday")
  tab.click("Play by ear")
  tab.press("p")
  expect text_at(tab, ".when") == "Wednesday, 7:00" and tab.is_visible("Give up this evening")
}

test "a practice's paper reaches far enough to hold a real evening that was wilder" {
  set_time_limit(120s)
  tab = begin_monday()
  pass_minutes(50)
  tab.type("Water gate", "100")
  play_to_the_report(10)
  (wild, real) = (tab.attribute(css(".plot svg"), "viewBox"), line(tab, "trace"))
  take_over_at(tab, "7:50:00")
  play_to_the_report(10)
  expect tab.is_visible("Highest: 52.72 Hz, 92 cents sharp") and wild == "0 -11000 3600 22000"
  expect tab.attribute(css(".plot svg"), "viewBox") == wild and line(tab, "faint-trace") == real

  // The keys still work once the button that had the focus has been disabled, or has gone.
  tab.press("left")
  tab.focus("Take over by ear")
  for key in ["right", "left", "left"] { tab.press(key) }
  expect text_at(tab, ".moment") == "7:59:40"
  tab.click("Back to the real evening")
  tab.press("left")
  expect text_at(tab, ".moment") == "7:59:50"
}
