// The five streets, with their wires, their windows and whatever is switched on in them.
import ../game
import ../rules/protection { Street }

// A street's houses stand side by side on the line y, and are centered on x.
data Ground { x: Int, y: Int, walls: List<Literal> }

table ground_of(street: Street) -> Ground {
  :quarry   => Ground { x: 300, y: 158, walls: ["#8d8794", "#a08d7c", "#77869a"] }
  :boatyard => Ground { x: 296, y: 266, walls: ["#9a5648", "#5f7f86", "#8a7357"] }
  :shore    => Ground { x: 478, y: 266, walls: ["#b07a80", "#c0a260", "#6589a8", "#b5ada0", "#6f9a86"] }
  :brae     => Ground { x: 470, y: 154, walls: ["#b5ada0", "#8f7f9c", "#b5ada0", "#a88468"] }
  :hall     => Ground { x: 668, y: 266, walls: [] }
}

pub view Streets() {
  <path
    class="poles"
    d="M 222 222 v -34 m -5 4 h 10 M 378 222 v -34 m -5 4 h 10 M 584 222 v -34 m -5 4 h 10"
  />
  <path class="wire" d="M 192 210 Q 210 206 222 192 Q 300 208 378 192 Q 480 208 584 192"/>
  for street in Street.all { <Row street={street}/> }
}

table feeder(street: Street) -> Literal {
  :quarry   => "M 222 192 Q 238 176 250 144"
  :boatyard => "M 222 192 Q 228 232 246 246"
  :shore    => "M 378 192 Q 380 232 394 246"
  :brae     => "M 378 192 Q 394 174 403 140"
  :hall     => "M 584 192 Q 588 224 604 234"
}

view Row(street: Street) {
  live ground = ground_of(street)
  live kettles = game.island.running(:kettle, street)
  live saws = game.island.running(:saw, street)

  <g class="street" class.lit={game.island.is_lit(street)} data-street={street.name}>
    <path class="wire" d={feeder(street)}/>
    <g transform="translate({@ground.x} {@ground.y})">
      for i, wall in @ground.walls key i {
        <House
          x={34 * i - 17 * @ground.walls.size}
          height={22 + (i * 7 + @ground.x) % 3 * 4}
          wall={wall}
        />
      }
      if street == :hall { <HallFront/> }
      <text class="name" y="14">{street.title}</text>
      if @kettles > 0 {
        <Bubble x={if @saws > 0 { -30 } else { -6 }} count={@kettles}>
          <Kettle/>
        </Bubble>
      }
      if @saws > 0 {
        <Bubble x={if @kettles > 0 { 30 } else { -6 }} count={@saws}>
          <Saw/>
        </Bubble>
      }
    </g>
  </g>
}

view House(x: Int, height: Int, wall: Literal) {
  <g transform="translate({x} {-height})">
    <rect class="wall" width="32" height={height} fill={wall}/>
    <path class="roof" d="M -2 1 L 16 -13 L 23 -8 v -6 h 4 v 9 L 34 1 Z"/>
    <path class="roof" d="M 20 {height} v -14 h 7 v 14 Z"/>
    <path class="window" d="M 5 7 h 10 v 9 h -10 Z M 14 -6 h 4 v 4 h -4 Z"/>
  </g>
}

view HallFront() {
  <rect class="wall" x="-64" y="-36" width="96" height="36" fill="#a89880"/>
  <path class="roof" d="M -69 -35 l 12 -17 H 32 v 17 Z"/>
  for x in [-55, -33, -11, 11] {
    <path class="window" d="M {x} -8 v -15 a 6 6 0 0 1 12 0 v 15 Z"/>
  }
}

view Bubble(x: Int, count: Int, children: view()) {
  <g class="bubble" transform="translate({x} -66)">
    <path d="M -15 -13 h 30 a 13 13 0 0 1 0 26 h -10 l -5 6 l -5 -6 h -10 a 13 13 0 0 1 0 -26 Z"/>
    <g transform="translate(-11 0)">children()</g>
    <text x="12" y="5">"{count}"</text>
  </g>
}

view Kettle() {
  <path
    class="kettle"
    d="M -7 7 Q -8 -3 0 -3 T 7 7 Z M -6 3 L -10 -3 M -4 -3 C -5 -10 5 -10 4 -3 C 5 -10 -5 -10 -4 -3"
  />
}

view Saw() {
  <g class="saw"><circle r="7.5"/><circle class="spindle" r="2"/></g>
}
