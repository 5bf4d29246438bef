import test_tabs { css }
import ../playing { Silence, choose_evening, open_the_page, pass_minutes, text_at }
import ../sent
import ../sound/scene { Scene }
import ../speaker { Loudspeaker }

with test_tabs, Loudspeaker = Silence {}

test "nothing starts until the player does, and then it's the chosen evening" {
  tab = open_the_page()
  pass_minutes(5)
  choose_evening(tab, :saturday)
  expect tab.has_text(css(".advice"), "half time")
  expect sent.times_switched_on() == 0
  tab.click("Play with the meters")
  expect text_at(tab, ".when, .gate .reading, .diesel .reading") == "Saturday, 7:00 | 50% | 38 min"
}

test "the samples are flat, true and sharp, and a second press stops one" {
  tab = open_the_page()
  for (label, pitch) in [("Too little power", 0.97), ("Just right", 1.0), ("Too much", 1.03)] {
    tab.click(label)
    expect sent.latest() == Scene { rehearsal: :monday, is_hall_lit: true, pitch }
  }

  expect text_at(tab, ".hall figcaption") == "“Sharp! Come down from there!”"
  tab.click("Too much")
  expect sent.latest() == Scene {}
}
