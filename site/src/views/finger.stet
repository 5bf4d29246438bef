// Tells a finger that's dragging sideways from one that may only mean to scroll the page.

// A browser lets a finger stray by 8 to 15 pixels before it decides whether to scroll.
pub const least_slack = 8.0
pub const most_slack = 15.0

// This is where a pointer came down.
pub data Landing { pointer: Int, x: F64, y: F64 }

pub fn Landing.of(event: PointerEvent) -> Landing {
  Landing { pointer: event.id, x: event.client_x, y: event.client_y }
}

pub fn Landing.has_gone_sideways(self, event: PointerEvent, slack: F64 = most_slack) -> Bool {
  (event.client_x - @x).abs() > max((event.client_y - @y).abs(), slack)
}

pub fn Landing.has_gone_up_or_down(self, event: PointerEvent) -> Bool {
  (event.client_y - @y).abs() > most_slack
}
