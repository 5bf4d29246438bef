// The frequency meter and the balance of power, or the tea towel that hides them.
import icons { Icon }
import ../game
import ../rules/mains
import ../rules/protection { Street }
import ../rules/verdict
import ../towel
import ./words

const lowest = 45 * mains.hertz
const highest = 55 * mains.hertz
const degrees_per_hertz = 9.0

pub view Meters() {
  live island = game.island

  <section class="panel meters" class.towel={towel.is_down} aria-label="Meters">
    if towel.is_down {
      <p class="motto">
        <span>"If the choir sinks,"</span>" "<span>"give it water."</span>
        <br/>
        <span>"If it climbs,"</span>" "<span>"take some away."</span>
      </p>
    } else {
      <Dial frequency={@island.frequency}/>
      <dl>
        <div><dt>"Supply"</dt><dd>{words.kilowatts(@island.supply())}</dd></div>
        <div><dt>"Demand"</dt><dd>{words.kilowatts(@island.demand())}</dd></div>
      </dl>
    }
    <button class="small" on.click={game.lift_or_lower_the_towel()}>
      if towel.is_down {
        <Icon name={icons.eye}/>"Lift the tea towel"
      } else {
        <Icon name={icons.ear}/>"Cover the meters"
      }
    </button>
  </section>
}

// The needle's pivot is at the origin, below the part of the dial that shows.
view Dial(frequency: Int) {
  <svg
    class="dial"
    viewBox="-115 -152 230 96"
    role="img"
    aria-label="The mains are at {words.hertz(frequency, places: 1)}"
  >
    <path class="cuts" d={arc(lowest, Street.all[0].cut_below)}/>
    <path
      class="sweet"
      d={arc(mains.nominal - verdict.in_tune_within, mains.nominal + verdict.in_tune_within)}
    />
    for mark in 45..=55 {
      <g transform="rotate({angle(mark * mains.hertz)})">
        <path class="tick" d="M 0 -132 v 10"/>
        if mark % 2 == 0 { <text y="-136">"{mark}"</text> }
      </g>
    }
    <path
      class="needle"
      d="M -3 -105 L 0 -133 L 3 -105 Z"
      transform="rotate({angle(frequency).to_fixed(1)})"
    />
    <text class="figure" y="-77">{words.hertz(frequency)}</text>
    <text class="cents" y="-63">{words.pitch(frequency)}</text>
  </svg>
}

fn angle(frequency: Int) -> F64 {
  F64(frequency.clamp(lowest, highest) - mains.nominal) / F64(mains.hertz) * degrees_per_hertz
}

fn arc(from: Int, to: Int) -> Text { "M {on_scale(from)} A 127 127 0 0 1 {on_scale(to)}" }

fn on_scale(frequency: Int) -> Text {
  radians = angle(frequency).to_radians()
  "{127.0 * radians.sin()} {-127.0 * radians.cos()}"
}
