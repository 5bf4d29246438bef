import widgets/dialog
import widgets/shortcuts
import ../game
import ../keys
import ../speaker

// A key doesn't leave a dialog, so the page's own handler never hears these.
pub view Paused() {
  <dialog.Dialog aria-label="Paused" on.keydown={keys.press(event)} on.close={speaker.carry_on()}>
    <h2>"The island is holding its breath."</h2>
    <shortcuts.Sheet commands={keys.commands}/>
    <footer>
      <button on.click={game.choose(game.island.evening)}>"Give up this evening"</button>
      <button class="primary" autofocus on.click={speaker.carry_on()}>"Carry on"</button>
    </footer>
  </dialog.Dialog>
}
