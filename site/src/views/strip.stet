// A report's strip, on which a moment can be chosen.
import ../game
import ../moment
import ../rules/evenings
import ../rules/recording { Recording }
import ./causes { CausesKey, Power, Switches, Unannounced }
import ./chart { Diary, Key, Paper, Pen, Plot }
import ./finger { Drag }
import ./words

pub view Strip(played: Recording) {
  live behind = if game.session.is_practice() { game.session.real.grid } else { none }

  <Paper>
    <Scrubber>
      <div class="plots">
        <Plot grid={played.grid} shows_trace={true} behind={@behind}/>
        <Power played={played}/>
        <Switches causes={played.causes}/>
        <Pen
          second={moment.second}
          class="handle"
          role="slider"
          tabindex="0"
          aria-label="The moment"
          aria-valuemin="0"
          aria-valuemax={evenings.seconds_long}
          aria-valuenow={moment.second}
          aria-valuetext={words.time_to_the_second(moment.second)}
        />
      </div>
      <Diary evening={played.grid.evening} second={moment.second}/>
      <Unannounced evening={played.grid.evening} second={moment.second}/>
    </Scrubber>
    <Key has_faint_line={@behind is not none}><CausesKey/></Key>
  </Paper>
}

// This is exactly as wide as the hour.
view Scrubber(children: view()) {
  var drag = Drag(:strip)

  // This is what the drag last chose, so that a trembling hand doesn't hold up someone listening.
  var chosen: Int? = none

  fn land(event: PointerEvent) {
    if not @drag.land(event) { return }
    @chosen = none
    if @drag.follow(event) { set_to(event) }
  }

  fn set_to(event: PointerEvent) {
    second = nearest_moment(event.x / event.width)
    if @chosen != second { moment.look_at(second) }
    @chosen = second
  }

  <div
    class="scrubber"
    on.pointerdown={land(event)}
    on.pointermove={if @drag.follow(event) { set_to(event) }}
    on.pointerup={if @drag.lift(event) { set_to(event) }}
    on.pointercancel={@drag.let_go()}
  >
    children()
  </div>
}

// A drag may go past either end of the hour.
fn nearest_moment(share: F64) -> Int {
  steps = evenings.seconds_long / moment.step
  (share * F64(steps)).round().to_int_clamped(0, steps) * moment.step
}

expect [-50.0, 4.9, 5.1, 964.0, 3596.0, 4000.0].map(second => nearest_moment(second / 3600.0))
  == [0, 0, 10, 960, 3600, 3600]
