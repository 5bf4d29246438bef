// The town clock's face, drawn at the origin with a radius of 50.

// The times are counted from seven o'clock. If the true time is given, there is a second hand too,
// and a mark on the rim where it ought to point.
pub view ClockFace(shown_ms: Int, true_ms: Int? = none) {
  <circle r="50" fill="#fff6dc" stroke="#2b2118" stroke-width="4"/>
  <g stroke="#2b2118" stroke-linecap="round">
    for hour in 0..12 {
      <path d="M 0 -44 v 6" stroke-width="2" transform="rotate({hour * 30})"/>
    }
    <path
      class="hour-hand"
      d="M 0 4 V -24"
      stroke-width="6"
      transform={turn(shown_ms + 7 * 3_600_000, 12h)}
    />
    <path class="minute-hand" d="M 0 6 V -35" stroke-width="4" transform={turn(shown_ms, 1h)}/>
    if true_ms is some(ms) {
      <path d="M 0 -53 l -4 -7 h 8 Z" fill="#7fbf8e" stroke="none" transform={turn(ms, 1m)}/>
      <path
        class="second-hand"
        d="M 0 10 V -46"
        stroke="#a8321f"
        stroke-width="2"
        transform={turn(shown_ms, 1m)}
      />
    }
  </g>
}

fn turn(ms: Int, once_in: Duration) -> Text {
  "rotate({(F64(ms % once_in.ms()) * 360.0 / F64(once_in.ms())).to_fixed(1)})"
}
