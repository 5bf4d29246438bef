// Listening to an evening again, from its report.
import test_tabs { css, wait }
import ./playing { Silence, begin_monday, figure, idle_report, look_at, pass_minutes, text_at }
import ./sent
import ./sound/scene { Scene }
import ./speaker { Loudspeaker }

with test_tabs, Loudspeaker = Silence {}

test "listening plays on from the moment, and only time sounds a breaker or the bell" {
  set_time_limit(120s)
  tab = idle_report()
  expect sent.struck_since(sent.scenes().size - 1) == ["bell"]
  from = sent.scenes().size
  tab.set_frame_rate(20)
  look_at(tab, "7:16:00")
  expect sent.is_quiet()
  tab.click("Listen from here")
  expect (sent.latest().pitch * 50.0).to_fixed(2) == "48.13" and sent.latest().is_hall_lit
  expect sent.times_switched_on() == 2
  wait(3s)
  expect text_at(tab, ".moment") == "7:17:00" and sent.struck_since(from) == ["breaker at 979"]

  look_at(tab, "7:43:00")
  expect (sent.latest().pitch * 50.0).to_fixed(2) == "46.83" and sent.latest().dark_streets == 4
  expect tab.count(css(".street:not(.lit)")) == 4
  wait(1s)
  tab.click("Stop listening")
  wait(1s)
  expect text_at(tab, ".moment") == "7:43:20" and sent.is_quiet()

  look_at(tab, "8:00:00")
  tab.press("l")
  expect text_at(tab, ".moment") == "7:00:00" and not sent.is_quiet()

  // Choosing eight o'clock ends it too, but without the bell that time would have rung.
  look_at(tab, "8:00:00")
  expect tab.is_visible("Listen from here") and sent.struck_since(from) == ["breaker at 979"]
  look_at(tab, "7:59:00")
  tab.press("l")
  wait(5s)
  expect text_at(tab, ".moment") == "8:00:00"
    and tab.is_visible("Listen from here")
    and sent.is_quiet()
  expect sent.struck_since(from) == ["breaker at 979", "bell"]
}

test "an evening sounds just as it did, whatever is pressed while listening" {
  set_time_limit(120s)
  tab = begin_monday()
  for key in ["right", "d", "h", "right", "h", "left"] {
    pass_minutes(2)
    tab.press(key)
  }

  pass_minutes(48)

  // A move changes the sound within its second, so only each second's first scene is compared.
  played = first_of_each_second(sent.scenes())
  findings = text_at(tab, ".findings")
  from = sent.scenes().size
  tab.press("l")
  for key in ["d", "h", "t", "p", "m", "m"] {
    pass_minutes(10)
    tab.press(key)
  }

  expect first_of_each_second(sent.scenes()[from..]) == played and played.size == 720
  expect text_at(tab, ".findings") == findings and figure(tab, "Gate setting") == "58%"
}

fn first_of_each_second(scenes: [Scene]) -> List<Scene> {
  var firsts = List<Scene>()
  for scene in scenes {
    is_new = scene.seconds is not none and scene.seconds != firsts.last()?.seconds
    if is_new { firsts.push(Scene { ..scene, jumps: 0 }) }
  }

  firsts
}

test "listening can be muted, and stops on leaving the tab or the report" {
  set_time_limit(120s)
  tab = idle_report()
  tab.key_down("l")
  tab.key_repeat("l")
  tab.key_up("l")
  tab.press("m")
  wait(750ms)
  expect sent.is_muted()
  tab.press("right")
  expect text_at(tab, ".moment") == "7:00:25" and tab.is_visible("Stop listening")

  tab.hide()
  expect sent.is_quiet()
  tab.show()
  pass_minutes(1)
  expect text_at(tab, ".moment") == "7:00:25" and tab.is_visible("Listen from here")

  tab.press("l")
  tab.click("On to Wednesday")
  pass_minutes(1)
  expect sent.is_quiet()
}
