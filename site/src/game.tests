import random
import test_tabs { css }
import ./playing { Silence, begin_evening, begin_monday, pass_minutes, text_at }
import ./rules/grid { Grid }
import ./rules/verdict { Verdict }
import ./sent
import ./sound/scene { Scene }
import ./speaker { Loudspeaker }
import ./views/words

with test_tabs, Loudspeaker = Silence {}

test "a look at the meters isn't held against the next evening" {
  set_time_limit(120s)
  tab = begin_monday()
  tab.click("Pause")
  tab.click("Give up this evening")
  tab.click("Play by ear")
  pass_minutes(60)
  expect tab.is_visible("All by ear")
}

// An hour takes seconds to play, so the moves are drawn from one seed for each evening.
test "the towel holds the clock's figure at the last mark, and changes nothing about the evening" {
  set_time_limit(120s)
  (evening, is_by_ear) =
    each((Evening.monday, true), (Evening.wednesday, false), (Evening.saturday, true))
  var dice = random.new(Int(evening))
  tab = begin_evening(evening, is_by_ear: is_by_ear)

  // This grid gets the same moves, and knows nothing of the towel.
  var grid = Grid(evening), is_down = is_by_ear, noted = ""
  for minute in 0..60 {
    match dice.below(8) {
      0 => {
        tab.press("d")
        grid.make_move(:switch_diesel)
      }
      1 => {
        tab.press("h")
        grid.make_move(:switch_heaters)
      }
      2 | 3 => {
        percent = dice.below(101)
        tab.type("Water gate", "{percent}")
        grid.make_move(:set_gate(percent))
      }
      4 | 5 => {
        tab.press("t")
        is_down = not is_down
      }
      else => {}
    }

    error = words.clock_error(grid.clock_error_ms())
    if minute % 10 == 0 {
      noted = "At 7:{minute.zero_pad(2)} the town clock was {error}"
    }

    expect text_at(tab, ".island figcaption")
      == if is_down { noted } else { "The town clock is {error}" }

    pass_minutes(1)
    for _ in 0..60 { grid.run_for_a_second() }
    expect sent.latest() == Scene.of(grid)
  }

  expect tab.has_text(css(".clock"), "You generated {grid.clock.cycles().with_commas()} cycles")
  expect tab.count(css(".finding li")) == grid.outages.size
  expect tab.count(css(".met")) == Verdict.of(grid).stars()
}
