import widgets/dialog
import widgets/shortcuts
import ../game
import ../keys

// A key doesn't leave a dialog, so the page's own handler never hears these.
pub view Paused() {
  <dialog.Dialog aria-label="Paused" on.keydown={keys.press(event)} on.close={game.carry_on()}>
    <h2>"The island is holding its breath."</h2>
    <shortcuts.Sheet commands={keys.commands}/>
    <footer>
      if game.session.is_practice() {
        <button on.click={game.give_up_the_practice()}>"Give up this practice"</button>
      } else {
        <button on.click={game.choose(game.island.evening)}>"Give up this evening"</button>
      }
      <button class="primary" autofocus on.click={game.carry_on()}>"Carry on"</button>
    </footer>
  </dialog.Dialog>
}
