// Stops a stray click or tap at the window, so that no control has to look out for one.
import browser
import ./rules/waits { Press, Waits }

var waiting = Waits()
var under_way: Press? = none

// This is how the latest press ended, unless a key has gone down since.
var lifted: Press? = none

pub fn wait_at_eight() { @waiting.begin_at_eight(Clock.monotonic()) }

pub fn note_a_new_screen() {
  if @lifted is some(press) { @waiting.begin_after(press) }
}

task stop_stray_presses {
  window.on_pointerdown(event => begin(event), capture: true)
  window.on_pointerup(event => { @lifted = press_of(event) }, capture: true)
  window.on_keydown(event => if not event.repeat { @lifted = none }, capture: true)

  // A tap has its mousedown as it ends, and the browser would move the focus or a slider then.
  window.on_mousedown(event => stop_if_stray(event), capture: true)
  window.on_click(event => end(event), capture: true)

  // The listeners last as long as the task.
  await until false
}

fn press_of(event: MouseEvent) -> Press {
  Press { x: event.client_x, y: event.client_y, time: Clock.monotonic() }
}

fn begin(event: MouseEvent) {
  @under_way = press_of(event)
  stop_if_stray(event)
}

fn end(event: MouseEvent) {
  // Enter and Space click a button too, but with a count of 0.
  if event.detail == 0 { return }
  stop_if_stray(event)
  @under_way = none
}

// A finger still scrolls. No control takes a mouse's other buttons, and the middle one scrolls too.
fn stop_if_stray(event: MouseEvent) {
  if event.button == 0 and @under_way is some(press) and @waiting.ignores(press) {
    event.stop_immediate_propagation()
    event.prevent_default()
  }
}
