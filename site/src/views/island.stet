// The island, as it's seen from the water.
import ../game
import ../rules/evenings
import ../rules/reading { Reading }
import ../towel
import ./clock_face { ClockFace }
import ./scenery { Scenery }
import ./streets { Streets }
import ./words
import ./works { Works }

pub view Island() {
  // The sky is redrawn only once in each of the island's minutes.
  live dusk = F64(game.island.second() / 60 * 60) / F64(evenings.seconds_long)

  <figure class="island">
    <svg
      viewBox="0 0 760 320"
      role="img"
      aria-label="The island, with its pond, its powerhouse and five streets"
    >
      <Scenery dusk={@dusk}/>
      <Works/>
      <Streets/>
      <path fill="#7d7470" d="M 698 266 V 138 h 44 v 128 Z"/>
      <path
        fill="#272438"
        d="M 693 139 L 720 96 L 747 139 Z M 712 266 v -18 a 8 8 0 0 1 16 0 v 18 Z M 717 200 h 6 v 16 h -6 Z"
      />
      <g transform="translate(720 164) scale(0.35)">
        <ClockFace shown_ms={game.island.clock.shown_ms()}/>
      </g>
    </svg>
    <figcaption>
      // The running figure's drift would tell flat from sharp, as well as any meter.
      if towel.is_down {
        noted = Reading.of(game.island)
        "At {words.time_of_day(noted.second)} the town clock was "
        <b>{words.clock_error(noted.error_ms)}</b>
      } else {
        "The town clock is " <b>{words.clock_error(game.island.clock_error_ms())}</b>
      }
    </figcaption>
  </figure>
}
