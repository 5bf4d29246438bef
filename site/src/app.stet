import ./game
import ./speaker { Loudspeaker }
import ./views/chart { Chart }
import ./views/controls { Controls }
import ./views/hall { Hall }
import ./views/island { Island }
import ./views/masthead { Masthead }
import ./views/meters { Meters }
import ./views/posted_order { PostedOrder }
import ./views/report { Report }
import ./web_audio { WebAudio }

with Loudspeaker = WebAudio {}

fn begin(is_by_ear: Bool) {
  Loudspeaker.switch_on()
  game.begin(is_by_ear)
}

view Page() {
  <main class="dark">
    <Masthead/>
    <div class="stage"><Island/><Hall/></div>
    if game.phase == :playing {
      <Chart grid={game.island} shows_trace={not game.is_covered}/>
      <div class="desk"><Meters/><Controls/><PostedOrder/></div>
    } else if game.phase == :report {
      <Report grid={game.island}/>
    } else {
      <button class="primary" on.click={begin(is_by_ear: true)}>"Play by ear"</button>
      <button on.click={begin(is_by_ear: false)}>"Play with the meters"</button>
    }
  </main>
}
