import widgets/dialog
import widgets/shortcuts
import ../game
import ../keys

pub view Paused() {
  <dialog.Dialog aria-label="Paused" on.close={game.resume()}>
    <h2>"The island is holding its breath."</h2>
    <shortcuts.Sheet commands={keys.commands}/>
    <footer>
      <button on.click={game.choose(game.island.evening)}>"Give up this evening"</button>
      <button class="primary" autofocus on.click={game.resume()}>"Carry on"</button>
    </footer>
  </dialog.Dialog>
}
