import test_tabs
import ./playing { Silence, begin_monday, open_the_page, pass_minutes }
import ./rules/grid { Grid }
import ./sent
import ./sound/scene { Scene }
import ./speaker { Loudspeaker }

with test_tabs, Loudspeaker = Silence {}

test "what's heard follows the grid, and can be muted" {
  tab = begin_monday()
  expect sent.times_switched_on() == 1
  pass_minutes(5)
  expect sent.latest().kettles == 4 and sent.latest().pitch.is_near(49.62 / 50.0, 0.0001)
  tab.click("Mute")
  expect sent.is_muted()
  tab.click("Unmute")
  expect not sent.is_muted()
}

test "by ear, the loudspeaker is told of every frame of an evening, up to the closing bell" {
  set_time_limit(120s)
  tab = open_the_page()
  tab.click("Too little power")
  tab.click("Play by ear")
  tab.press("d")
  already_sent = sent.scenes().size
  pass_minutes(60)

  var grid = Grid(:monday), expected = List<Scene>()
  grid.make_move(:switch_diesel)
  while not grid.is_over() {
    for _ in 0..5 { grid.run_for_a_second() }
    expected.push(Scene.of(grid))
  }

  expect sent.scenes()[already_sent..] == expected
  expect expected.any(it => it.pitch > 1.05) and expected.any(it => it.dark_streets > 0)
}
