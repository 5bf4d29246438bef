import ./game
import ./keys
import ./speaker { Loudspeaker }
import ./towel
import ./views/chart { Chart }
import ./views/controls { Controls }
import ./views/hall { Hall }
import ./views/island { Island }
import ./views/masthead { Masthead }
import ./views/meters { Meters }
import ./views/paused { Paused }
import ./views/posted_order { PostedOrder }
import ./views/report { Report }
import ./views/welcome { Welcome }
import ./web_audio { WebAudio }

with Loudspeaker = WebAudio {}

// Nothing is saved except as an hour of play ends, so looking back can't touch the logbook.
claim never uses Storage.set except [game.finish]

view Page() {
  <main id="top" class="dark {game.phase.name}-screen" on.keydown={keys.press(event)}>
    <Masthead/>
    <div class="stage"><Island/><Hall/></div>
    match game.phase {
      :welcome => <Welcome/>
      :playing | :paused => {
        <Chart grid={game.island} shows_trace={not towel.is_down}/>
        <div class="desk"><Meters/><Controls/><PostedOrder/></div>
      }
      :report => <Report played={game.played}/>
    }
    if game.phase == :paused { <Paused/> }
  </main>
}
