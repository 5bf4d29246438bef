import icons { Icon }
import ../game
import ../speaker
import ../web_audio
import ./words

pub view Masthead() {
  <header class="masthead">
    <h1>"The Island Hum"</h1>
    if game.phase != :welcome {
      <p class="when">
        "{game.island.evening.day}, " <time>{words.time_of_day(game.island.second())}</time>
        if game.session.is_practice() { " " <span class="badge">"Practice"</span> }
      </p>
    }
    <div class="tools">
      if game.phase is :playing | :paused {
        <button class="ghost icon" aria-label="Pause" on.click={game.pause()}>
          <Icon name={icons.pause}/>
        </button>
      }
      <button
        class="ghost icon"
        aria-label={if speaker.is_muted { "Unmute" } else { "Mute" }}
        on.click={speaker.mute_or_unmute()}
      >
        <Icon name={if speaker.is_muted { icons.volume_x } else { icons.volume_2 }}/>
      </button>
    </div>
  </header>
  if web_audio.has_failed {
    <p class="alert warning" role="alert">
      "This browser wouldn't make the sound. You can still play by the meters."
    </p>
  }
}
