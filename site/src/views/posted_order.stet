// The notice on the powerhouse wall.
import ../game
import ../rules/protection { Street }
import ./words

pub view PostedOrder() {
  <section class="panel paper posted" aria-label="The posted order">
    <h2>"Streets go off below"</h2>
    <ol>
      for street in Street.all {
        is_dark = not game.island.is_lit(street)
        <li class.cut={is_dark}>
          <span class="street">{street.title}</span>
          if is_dark { <b>"off"</b> }
          <span class="limit">{words.hertz(street.cut_below, places: 1)}</span>
        </li>
      }
    </ol>
    <p>"One comes back for each minute above {words.hertz(protection.restore_from, places: 1)}."</p>
  </section>
}
