import test_tabs
import ./playing { Silence, begin_monday, pass_minutes }

with test_tabs, Loudspeaker = Silence {}

test "what's heard follows the grid, and can be muted" {
  tab = begin_monday()
  expect Loudspeaker.switch_on.calls.size == 1
  pass_minutes(5)
  expect Loudspeaker.play.calls.last() is some(call)
    and call.args.scene.kettles == 4
    and call.args.scene.pitch.is_near(49.62 / 50.0, 0.0001)
  tab.click("Mute")
  expect Loudspeaker.play.calls.last()?.args.is_muted == true
  tab.click("Unmute")
  expect Loudspeaker.play.calls.last()?.args.is_muted == false
}
