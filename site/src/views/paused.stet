import widgets/dialog
import widgets/shortcuts
import ../game
import ../keys
import ../speaker { Loudspeaker }

// A phone may have stopped the sound while the page was out of sight.
fn carry_on() {
  Loudspeaker.switch_on()
  game.resume()
}

pub view Paused() {
  <dialog.Dialog
    aria-label="Paused"
    on.keydown={if event.key == "p" and not event.repeat { carry_on() }}
    on.close={carry_on()}
  >
    <h2>"The island is holding its breath."</h2>
    <shortcuts.Sheet commands={keys.commands}/>
    <footer>
      <button on.click={game.choose(game.island.evening)}>"Give up this evening"</button>
      <button class="primary" autofocus on.click={carry_on()}>"Carry on"</button>
    </footer>
  </dialog.Dialog>
}
