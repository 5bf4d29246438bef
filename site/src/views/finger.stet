// Tells a drag along the gate's slider or the report's strip from a swipe that scrolls the page.

// A browser lets a finger stray by 8 to 15 pixels before it decides whether to scroll.
const least_slack = 8.0
const most_slack = 15.0

pub type Control = gate | strip
type Pointer = mouse | pen | finger

// A pointer that's waiting may yet scroll. It takes hold once it has gone far enough sideways.
type Grip = idle | waiting | holding

// This follows the latest pointer to land on a control. `x` and `y` are where it landed.
pub type Drag { control: Control, grip: Grip = :idle, id: Int = 0, x: F64 = 0.0, y: F64 = 0.0 }

// The two controls differ in the next four ways, and in no other.

// The gate is the browser's own slider, which follows the mouse by itself.
table grip_on_landing(control: Control, pointer: Pointer) -> Grip {
  :gate  | :mouse  => :idle
  :gate  | :pen    => :waiting
  :gate  | :finger => :waiting
  :strip | :mouse  => :holding
  :strip | :pen    => :holding
  :strip | :finger => :waiting
}

// A pointer that lifts while it's waiting hasn't scrolled, so it may still count.
fn Drag.takes_hold_on_lifting(self, event: PointerEvent) -> Bool {
  match @control {
    // The browser sets the slider for a tap, so this takes only a drag that's too long for one.
    :gate => @has_gone_sideways(event, least_slack)
    // Nothing else takes a tap on the strip, so this takes all but a swipe up or down.
    :strip => @has_gone_sideways(event, most_slack) or not @has_gone_up_or_down(event)
  }
}

// The strip takes only a mouse's main button, or a pen's tip.
fn Control.ignores_other_buttons(self) -> Bool { self == :strip }

// With two fingers on the gate, the drag ends as soon as either lifts.
fn Control.lets_go_on_any_lift(self) -> Bool { self == :gate }

pub fn Drag.new(control: Control) -> Drag { Drag { control } }

// Returns false if the press is ignored, which leaves any earlier drag going.
pub fn Drag.land(edit self, event: PointerEvent) -> Bool {
  if event.button != 0 and @control.ignores_other_buttons() { return false }
  pointer = if event.touch { Pointer.finger } else if event.pen { :pen } else { :mouse }
  grip = grip_on_landing(@control, pointer)
  self = Drag { control: @control, grip, id: event.id, x: event.client_x, y: event.client_y }
  true
}

// Returns whether the control is to go to where the pointer now is.
pub fn Drag.follow(edit self, event: PointerEvent) -> Bool {
  if event.id != @id { return false }
  if @grip == :waiting and @has_gone_sideways(event, most_slack) { @grip = :holding }
  @grip == :holding
}

// Returns whether the control is to go to where the pointer lifted.
pub fn Drag.lift(edit self, event: PointerEvent) -> Bool {
  is_its_own = event.id == @id
  has_hold = @grip == :holding or (@grip == :waiting and @takes_hold_on_lifting(event))
  if is_its_own or @control.lets_go_on_any_lift() { @let_go() }
  is_its_own and has_hold
}

pub fn Drag.let_go(edit self) { @grip = :idle }

fn Drag.has_gone_sideways(self, event: PointerEvent, slack: F64) -> Bool {
  (event.client_x - @x).abs() > max((event.client_y - @y).abs(), slack)
}

fn Drag.has_gone_up_or_down(self, event: PointerEvent) -> Bool {
  (event.client_y - @y).abs() > most_slack
}
