import random
import test_tabs { BrowserTab, css }
import ../playing {
  Silence, begin_monday, begin_monday_by_ear, choose_evening, open_the_page, pass_minutes, text_at,
}
import ../sent
import ../speaker { Loudspeaker }

with test_tabs, Loudspeaker = Silence {}

test "the parts come in one at a time, and sink when the kettles go on" {
  tab = begin_monday()
  expect text_at(tab, ".hall figcaption") == "♪ Oh, How Lovely Is the Evening"
  expect tab.count(css(".mouth")) == 2
  pass_minutes(6)
  expect tab.count(css(".mouth")) == 5
  expect text_at(tab, ".hall figcaption") == "“You're flat, choir! We're sinking!”"
  expect tab.attribute(css(".sung"), "transform") == "translate(0 6)"
}

test "by ear, the hall doesn't give away which way the pitch has gone" {
  tab = begin_monday()
  tab.type("Water gate", "80")
  pass_minutes(2)
  expect text_at(tab, ".hall figcaption") == "“Sharp! Come down from there!”"
  tab.click("Cover the meters")
  expect text_at(tab, ".hall figcaption") == "“Somebody is out of tune, and it isn't the piano.”"
  expect tab.count(css(".sung")) == 0
}

test "the singers sag when flat and stretch when sharp, but not under the towel" {
  (gate, mains, sag) = each(("56", "48.35 Hz", 4), ("100", "60.00 Hz", -8))
  tab = begin_monday_by_ear()
  tab.type("Water gate", gate)
  pass_minutes(9)
  expect tab.count(css(".singer > g[transform='translate(0 0)']")) == 7
  expect tab.count(css(".singer path[d='M -11 -5 l 8 -4 M 11 -5 l -8 -4']")) == 7
  expect text_at(tab, ".hall text, .hall figcaption")
    == "piano | choir? | G | “Somebody is out of tune, and it isn't the piano.”"

  tab.click("Lift the tea towel")
  expect text_at(tab, ".figure") == mains
  expect tab.count(css(".singer > g[transform='translate(0 {sag})']")) == 7
}

test "the choir stops when Hall Square is cut off" {
  tab = begin_monday()
  tab.type("Water gate", "0")
  pass_minutes(10)
  expect tab.count(css(".hall.unlit")) == 1 and tab.count(css(".mouth, .humming")) == 0
}

test "at eight o'clock the blackboard follows the mains, though the rehearsal is over" {
  set_time_limit(120s)

  // The choir is drawn a unit down for every four cents flat, up to a semitone either way.
  (minute, gate, mains, place, place_before) =
    each((50, "100", "60.00 Hz", -25, -25), (59, "0", "49.08 Hz", 8, 6))
  tab = begin_monday()
  pass_minutes(minute)
  tab.type("Water gate", gate)
  pass_minutes(60 - minute)
  expect text_at(tab, ".moment") == "8:00:00" and playing.figure(tab, "Pitch").starts_with(mains)
  expect tab.attribute(css(".sung"), "transform") == "translate(0 {place})"
  expect text_at(tab, ".hall figcaption") == "“Same time next week, everyone.”"
  expect tab.count(css(".singer > g[transform='translate(0 0)']")) == 7
  expect tab.count(css(".mouth, .pianist ellipse")) == 0

  tab.press("left")
  expect tab.attribute(css(".sung"), "transform") == "translate(0 {place_before})"
}

// Returns the blackboard's words, and where the choir is on it.
fn blackboard(tab: BrowserTab) -> Text {
  place = if tab.count(css(".sung")) > 0 { tab.attribute(css(".sung"), "transform") } else { none }
  "{text_at(tab, ".blackboard text")} | {place else "nowhere"}"
}

test "during a pause the choir stays where it was on the blackboard, or stays unknown" {
  set_time_limit(120s)
  is_by_ear = each(false, true)
  (gate, minutes, mains, place) = each(("100", 10, "60.00 Hz", -25), ("56", 30, "48.15 Hz", 16))
  tab = if is_by_ear { begin_monday_by_ear() } else { begin_monday() }
  tab.type("Water gate", gate)
  pass_minutes(minutes)
  shown = if is_by_ear {
    "piano | choir? | nowhere"
  } else {
    "piano | choir | translate(0 {place})"
  }

  expect blackboard(tab) == shown
  tab.click("Pause")
  expect blackboard(tab) == shown and text_at(tab, ".figure") == if is_by_ear { "" } else { mains }
}

test "no pause changes the blackboard, at any minute of an evening or of a practice" {
  set_time_limit(240s)
  var dice = random.new(0), shown = Set<Text>(), was_dark = false
  tab = begin_monday()
  for minute in 0..75 {
    if minute == 60 {
      for _ in 0..90 { tab.press("left") }
      tab.press_in("Take over with the meters", "enter")
    }

    // The gate is shut for a while, so that the hall goes dark.
    tab.type("Water gate", if 20 <= minute < 28 { "0" } else { "{45 + dice.below(40)}" })
    if dice.below(4) == 0 { tab.press("t") }
    before = blackboard(tab)
    if dice.below(2) == 0 {
      tab.press("p")
    } else {
      tab.hide()
      tab.show()
    }

    expect tab.is_visible("Carry on") and blackboard(tab) == before
    shown.add(before)
    if tab.count(css(".hall.unlit")) > 0 { was_dark = true }
    tab.press("p")
    pass_minutes(1)
  }

  expect was_dark and shown.size > 10
}

const at_rest = "“Take your G from the refrigerator, please.”"

fn caption_and_mouths(tab: BrowserTab) -> (Text, Int) {
  (text_at(tab, ".hall figcaption"), tab.count(css(".mouth")))
}

test "on the welcome the hall rests, until a sample stands in for the mains" {
  tab = open_the_page()
  expect caption_and_mouths(tab) == (at_rest, 0)
  expect blackboard(tab) == "piano | choir | translate(0 0)"
  for (sample, place) in [("Too little power", 13), ("Too much", -12), ("Just right", 0)] {
    tab.click(sample)
    expect tab.count(css(".mouth")) == 7
    expect blackboard(tab) == "piano | choir | translate(0 {place})"
  }

  choose_evening(tab, :saturday)
  expect caption_and_mouths(tab) == ("♪ Tallis's Canon", 7)
  expect sent.latest() == Scene { rehearsal: :saturday, is_hall_lit: true }
}

test "the singers rest during a pause" {
  set_time_limit(120s)
  tab = begin_monday()
  pass_minutes(30)
  expect caption_and_mouths(tab) == ("“You're flat, choir! We're sinking!”", 7)
  tab.click("Pause")
  expect caption_and_mouths(tab) == (at_rest, 0)
}

test "a dark hall says so during a pause too" {
  set_time_limit(120s)
  tab = begin_monday()
  tab.type("Water gate", "0")
  pass_minutes(10)
  dark = "piano | choir? | The refrigerator has stopped, and so has the choir."
  expect text_at(tab, ".blackboard text, .hall figcaption") == dark
  tab.click("Pause")
  expect text_at(tab, ".blackboard text, .hall figcaption") == dark
}
