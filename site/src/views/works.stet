// The pond, the powerhouse and the diesel's shed.
import ../game

pub view Works() {
  <Pond/>
  <Powerhouse/>
  <Shed/>
}

view Pond() {
  live hydro = game.island.hydro
  live depth = 0.42 * F64(@hydro.pond_percent())
  live pipe = "M 122 134 Q 150 140 156 170 L 162 222"

  <path fill="#162733" d="M 8 92 L 54 138 H 116 V 92 Z"/>
  <path class="water" d="M 54 138 l {-@depth} {-@depth} H 116 V 138 Z"/>
  <path
    class="stream flowing"
    stroke-dashoffset={-0.5 * F64(game.island.second())}
    d="M 22 50 q -14 16 -4 26 t -6 20 L 54 137"
  />
  <path class="pipe" d={@pipe}/>
  <path
    class="penstock flowing"
    stroke-dashoffset={-game.island.second()}
    d={@pipe}
    stroke-width={F64(@hydro.watts() / 1000) * 0.08}
  />
  <path fill="#7b8496" d="M 112 86 h 12 l 9 56 h -21 Z"/>
  <g class="sluice" transform="translate(0 {-F64(@hydro.gate_percent()) * 0.2})">
    <path d="M 118 124 V 82 m -7 0 h 14"/>
    <rect x="115" y="122" width="6" height="17"/>
  </g>
  <text x="76" y="156">"The pond"</text>
}

// The wheel is geared to the generator, like the clock, so it's turned by the same cycles.
view Powerhouse() {
  <path fill="#6d5a5c" d="M 122 266 v -42 h 80 v 42 Z"/>
  <path fill="#31293a" d="M 116 225 l 14 -17 h 64 l 14 17 Z"/>
  <path fill="#f3c46e" d="M 140 266 v -16 a 22 22 0 0 1 44 0 v 16 Z"/>
  <g class="wheel" transform="translate(162 249) rotate({game.island.clock.cycles() / 5 % 360})">
    <circle r="14"/>
    <path d="M -17 0 H 17 M 0 -17 V 17 M -12 -12 L 12 12 M -12 12 L 12 -12"/>
  </g>
  <text x="162" y="280">"Powerhouse"</text>
}

view Shed() {
  live diesel = game.island.diesel

  if @diesel.is_on() {
    <g class="smoke" class.sooty={@diesel.engine != :running}>
      for _ in 0..4 { <circle cx="48" cy="208" r="6"/> }
    </g>
  }
  <path fill="#31293a" d="M 45 240 v -28 h 6 v 28 Z M 96 252 h 26 v 3 h -26 Z"/>
  <path fill="#7a4a40" d="M 36 266 v -28 l 60 -6 v 34 Z"/>
  <path fill="#31293a" d="M 32 240 v -4 l 68 -7 v 4 Z"/>
  <rect
    x="64"
    y="243"
    width="22"
    height="13"
    fill={if @diesel.is_on() { "#f3c46e" } else { "#1a1c2c" }}
  />
  <text x="66" y="280">"Diesel"</text>
}
