// The page can't know what a finger meant, so it ignores presses for a while after a screen has
// changed under one.

const wait_at_eight = 2s

// This is a click or a tap. It goes by when it began, however long it's held.
pub data Press { time: MonotonicTime }

pub type Waits { eight: MonotonicTime? = none }

pub fn Waits.new() -> Waits { Waits {} }

pub fn Waits.ignores(self, press: Press) -> Bool {
  @eight is some(eight) and press.time - eight < wait_at_eight
}

pub fn Waits.begin_at_eight(edit self, now: MonotonicTime) {
  // Every press that begins before two seconds have passed is ignored, and no later one.
  claim every press: Press { @ignores(press) == (press.time - now < 2s) }

  @eight = now
}
