// The notice on the powerhouse wall.
import ../game
import ../keys
import ../rules/protection { Street }
import ./words

pub view PostedOrder() {
  <section class="panel paper posted" aria-label="The posted order">
    <h2>"Streets go off below"</h2>
    <ol>
      for street in Street.all {
        is_dark = not game.island.is_lit(street)
        <li class.cut={is_dark}>
          <span class="street">{street.title}</span>
          if is_dark { <b>"off"</b> }
          <span class="limit">{words.hertz(street.cut_below, places: 1)}</span>
          if is_dark { <PutBack street={street}/> }
        </li>
      }
    </ol>
    good_mains = words.hertz(protection.restore_from, places: 1)
    <p>"Above {good_mains}, the last one off comes back in a minute, or by hand."</p>
  </section>
}

// Low mains don't grey the button, since that would tell flat from sharp under the towel.
view PutBack(street: Street) {
  live command = keys.put_back_command(street)

  <button
    class="plain"
    aria-label={@command.label}
    aria-keyshortcuts={@command.keys}
    disabled={not game.island.protection.is_next_back(street)}
    on.click={game.make_move(:put_back(street))}
  >
    "Put back"
  </button>
}
