import ./game
import ./views/controls { Controls }
import ./views/island { Island }
import ./views/meters { Meters }
import ./views/posted_order { PostedOrder }
import ./views/words

view Page() {
  <main class="dark">
    <header class="masthead">
      <h1>"The Island Hum"</h1>
      if game.phase != :welcome {
        <p class="when">
          "{game.island.evening.day}, " <time>{words.time_of_day(game.island.second())}</time>
        </p>
      }
    </header>
    <div class="stage"><Island/></div>
    if game.phase == :playing {
      <div class="desk"><Meters/><Controls/><PostedOrder/></div>
    } else {
      <button class="primary" on.click={game.begin(is_by_ear: true)}>"Play by ear"</button>
      <button on.click={game.begin(is_by_ear: false)}>"Play with the meters"</button>
    }
  </main>
}
