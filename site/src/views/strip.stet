// A report's strip, on which a moment can be chosen.
import ../game
import ../moment
import ../rules/evenings
import ../rules/recording { Recording }
import ./causes { CausesKey, Power, Switches, Unannounced }
import ./chart { Diary, Key, Paper, Pen, Plot }
import ./finger { Landing }
import ./words

pub view Strip(played: Recording) {
  live behind = if game.session.is_practice() { game.session.real.grid } else { none }

  <Paper>
    <Scrubber>
      <div class="plots">
        <Plot grid={played.grid} shows_trace={true} behind={@behind}/>
        <Power played={played}/>
        <Switches causes={played.causes}/>
        <Pen
          second={moment.second}
          class="handle"
          role="slider"
          tabindex="0"
          aria-label="The moment"
          aria-valuemin="0"
          aria-valuemax={evenings.seconds_long}
          aria-valuenow={moment.second}
          aria-valuetext={words.time_to_the_second(moment.second)}
        />
      </div>
      <Diary evening={played.grid.evening} second={moment.second}/>
      <Unannounced evening={played.grid.evening} second={moment.second}/>
    </Scrubber>
    <Key has_faint_line={@behind is not none}><CausesKey/></Key>
  </Paper>
}

// A drag remembers what it last chose, so that a trembling hand doesn't hold up someone listening.
data Drag { from: Landing, chosen: Int? = none }

// This is exactly as wide as the hour.
view Scrubber(children: view()) {
  var drag: Drag? = none

  fn press(event: PointerEvent) {
    if event.button != 0 { return }
    @drag = Drag { from: Landing.of(event) }
    follow(event, is_lifted: false)
  }

  fn follow(event: PointerEvent, is_lifted: Bool) {
    held = @drag else return
    if held.from.pointer != event.id { return }

    // A finger may only mean to scroll the page, until it moves along the strip or ends a tap.
    is_along = held.from.has_gone_sideways(event)
    is_tap = is_lifted and not held.from.has_gone_up_or_down(event)
    if event.touch and held.chosen is none and not is_along and not is_tap { return }

    second = nearest_moment(event.x / event.width)
    if held.chosen != second { moment.look_at(second) }
    @drag = if is_lifted { none } else { Drag { ..held, chosen: second } }
  }

  <div
    class="scrubber"
    on.pointerdown={press(event)}
    on.pointermove={follow(event, is_lifted: false)}
    on.pointerup={follow(event, is_lifted: true)}
    on.pointercancel={@drag = none}
  >
    children()
  </div>
}

// A drag may go past either end of the hour.
fn nearest_moment(share: F64) -> Int {
  steps = evenings.seconds_long / moment.step
  (share * F64(steps)).round().to_int_clamped(0, steps) * moment.step
}

expect [-50.0, 4.9, 5.1, 964.0, 3596.0, 4000.0].map(second => nearest_moment(second / 3600.0))
  == [0, 0, 10, 960, 3600, 3600]
