// How fast the island's time goes by, in play and in listening alike.

// An hour on the island takes three minutes.
const ms_per_island_second = 50.0

// A longer gap between frames than this is a stall, and the player isn't charged for it.
const longest_frame_ms = 250.0

// Calls `tick` for each of the island's seconds, at the usual pace.
pub fn keep_time(is_over: fn() -> Bool, tick: fn()) {
  var last_frame = await Window.next_frame(), unspent_ms = 0.0
  while not is_over() {
    now = await Window.next_frame()
    unspent_ms += min(now - last_frame, longest_frame_ms)
    last_frame = now
    while unspent_ms >= ms_per_island_second and not is_over() {
      tick()
      unspent_ms -= ms_per_island_second
    }
  }
}
