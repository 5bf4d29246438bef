import random
import test_tabs { TabStorageArea, css, wait }
import ./playing {
  Silence, begin_evening, begin_monday, load_the_page, open_the_page, pass_minutes, text_at,
}
import ./rules/grid { Grid }
import ./rules/verdict { Verdict }
import ./sent
import ./sound/scene { Scene }
import ./speaker { Loudspeaker }
import ./views/words

with test_tabs, Loudspeaker = Silence {}

test "a minute on the island takes three seconds, however fast the screen is" {
  tab = begin_monday()
  tab.set_frame_rate(each(4, 7, 30, 60, 144))
  wait(5700ms)
  expect text_at(tab, "time") == "7:01"
  wait(600ms)
  expect text_at(tab, "time") == "7:02"
}

test "a stall costs the player only a quarter of a second, and isn't made up afterward" {
  tab = begin_monday()

  // Every frame is now a stall of a second, so it takes twelve of them to pass a minute.
  tab.set_frame_rate(1)
  wait(59s)
  expect text_at(tab, "time") == "7:04"
  wait(2s)
  expect text_at(tab, "time") == "7:05"

  tab.set_frame_rate(20)
  wait(4s)
  expect text_at(tab, "time") == "7:06"
}

test "a look at the meters isn't held against the next evening" {
  set_time_limit(120s)
  tab = begin_monday()
  tab.click("Pause")
  tab.click("Give up this evening")
  tab.click("Play by ear")
  pass_minutes(60)
  expect tab.is_visible("All by ear")
}

// An hour takes seconds to play, so the moves are drawn from one seed for each evening.
test "the towel holds the clock's figure at the last mark, and changes nothing about the evening" {
  set_time_limit(120s)
  (evening, is_by_ear) =
    each((Evening.monday, true), (Evening.wednesday, false), (Evening.saturday, true))
  var dice = random.new(Int(evening))
  tab = begin_evening(evening, is_by_ear: is_by_ear)

  // This grid gets the same orders, and knows nothing of the towel.
  var grid = Grid(evening), is_down = is_by_ear, noted = ""
  for minute in 0..60 {
    match dice.below(8) {
      0 => {
        tab.press("d")
        grid.obey(:switch_diesel)
      }
      1 => {
        tab.press("h")
        grid.obey(:switch_heaters)
      }
      2 | 3 => {
        percent = dice.below(101)
        tab.type("Water gate", "{percent}")
        grid.obey(:set_gate(percent))
      }
      4 | 5 => {
        tab.press("t")
        is_down = not is_down
      }
      else => {}
    }

    error = words.clock_error(grid.clock_error_ms())
    if minute % 10 == 0 {
      noted = "At 7:{minute.zero_pad(2)} the town clock was {error}"
    }

    expect text_at(tab, ".island figcaption")
      == if is_down { noted } else { "The town clock is {error}" }

    pass_minutes(1)
    for _ in 0..60 { grid.run_for_a_second() }
    expect sent.latest() == Scene.of(grid)
  }

  expect tab.has_text(css(".clock"), "You generated {grid.clock.cycles().with_commas()} cycles")
  expect tab.count(css(".finding li")) == grid.outages.size
  expect tab.count(css(".met")) == Verdict.of(grid).stars()
}

test "two tabs that finish at the same moment both keep their results" {
  set_time_limit(120s)
  other = begin_evening(:wednesday, is_by_ear: true)
  tab = begin_monday()
  playing.keep_monday_for_two_stars(tab)
  expect text_at(other, "time") == "8:00"
  expect text_at(open_the_page(), ".best") == "★★☆ 88% in tune | ☆☆☆ 33% in tune, by ear"
}

test "a logbook that can't be read doesn't stop the game, or the next result from being kept" {
  set_time_limit(120s)
  too_many_stars = `{"best":{"monday":{"stars":4,"is_by_ear":true,"in_tune_percent":90}}}`
  tab = open_the_page()
  tab.store(each(TabStorageArea.local, :unsent), "logbook", each("scribbles", too_many_stars))
  tab.reload()
  tab.set_frame_rate(4)
  expect tab.count(css(".evening")) == 3 and tab.count(css(".best")) == 0
  tab.click("Play with the meters")
  playing.keep_monday_for_two_stars(tab)
  expect text_at(open_the_page(), ".best") == "★★☆ 88% in tune"
  expect tab.stored(:unsent, "logbook")
    == `{"best":{"monday":{"stars":2,"is_by_ear":false,"in_tune_percent":88}}}`
}

test "the stars that an earlier version of the page saved are kept beside new ones" {
  set_time_limit(120s)
  old_text = `{"best":{"saturday":{"stars":3,"is_by_ear":true,"in_tune_percent":90}}}`
  tab = test_tabs.open_blank_tab()
  tab.store(:local, "logbook", old_text)
  load_the_page(tab)
  expect text_at(tab, ".best") == "★★★ 90% in tune, by ear"
  tab.click("Play with the meters")
  playing.keep_monday_for_two_stars(tab)
  expect text_at(open_the_page(), ".best") == "★★☆ 88% in tune | ★★★ 90% in tune, by ear"

  // After a rollback, that version still finds its own.
  expect tab.stored(:local, "logbook") == old_text
}
