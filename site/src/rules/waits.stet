// The page can't know what a finger meant, so it ignores presses for a while after a screen has
// changed under one.

const wait_at_eight = 2s
const wait_after_a_change = 1s
const reach_in_pixels = 40.0

// This is one end of a click or a tap, and where it was in the window.
pub data Press { x: F64, y: F64, time: MonotonicTime }

fn Press.is_near(self, other: Press) -> Bool {
  (across, down) = (@x - other.x, @y - other.y)
  across * across + down * down <= reach_in_pixels * reach_in_pixels
}

// `changes` has the presses that have lately changed the screen.
pub type Waits { eight: MonotonicTime? = none, changes: List<Press> = [] }

pub fn Waits.new() -> Waits { Waits {} }

// A press goes by where and when it began, however long it's held.
pub fn Waits.ignores(self, press: Press) -> Bool {
  (@eight is some(eight) and press.time - eight < wait_at_eight)
    or @changes.any(it => press.time - it.time < wait_after_a_change and press.is_near(it))
}

pub fn Waits.begin_at_eight(edit self, now: MonotonicTime) {
  // Every press that begins before two seconds have passed is ignored, and no later one.
  claim every press: Press { @ignores(press) == (press.time - now < 2s) }

  self = Waits { eight: now }
}

pub fn Waits.begin_after(edit self, change: Press) {
  // This adds the presses that are near it for a second, and no others. It cuts no wait short.
  claim every press: Press {
    if press.time >= change.time {
      @ignores(press)
        == ((old self).ignores(press) or (press.time - change.time < 1s and press.is_near(change)))
    }
  }

  @changes.retain(it => change.time - it.time < wait_after_a_change)
  @changes.push(change)
}
