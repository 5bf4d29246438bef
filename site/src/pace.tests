import test_tabs { wait }
import ./playing { Silence, begin_monday, text_at }
import ./speaker { Loudspeaker }

with test_tabs, Loudspeaker = Silence {}

test "a minute on the island takes three seconds, however fast the screen is" {
  tab = begin_monday()
  tab.set_frame_rate(each(4, 7, 30, 60, 144))
  wait(5700ms)
  expect text_at(tab, "time") == "7:01"
  wait(600ms)
  expect text_at(tab, "time") == "7:02"
}

test "a stall costs the player only a quarter of a second, and isn't made up afterward" {
  tab = begin_monday()

  // Every frame is now a stall of a second, so it takes twelve of them to pass a minute.
  tab.set_frame_rate(1)
  wait(59s)
  expect text_at(tab, "time") == "7:04"
  wait(2s)
  expect text_at(tab, "time") == "7:05"

  tab.set_frame_rate(20)
  wait(4s)
  expect text_at(tab, "time") == "7:06"
}
