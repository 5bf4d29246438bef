import ./game
import ./views/controls { Controls }
import ./views/words

view Page() {
  <main class="dark">
    <header class="masthead">
      <h1>"The Island Hum"</h1>
      if game.phase != :welcome {
        <p class="when">
          "{game.island.evening.day}, " <time>{words.time_of_day(game.island.second())}</time>
        </p>
      }
    </header>
    if game.phase == :playing {
      <Controls/>
    } else {
      <button class="primary" on.click={game.begin()}>"Begin the evening"</button>
    }
  </main>
}
