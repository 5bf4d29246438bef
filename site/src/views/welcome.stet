// The first screen: what the game is, what a mistake sounds like, and which evening to play.
import icons { Icon }
import ../game
import ../rules/evenings { Evening }
import ../samples { Sample }
import ../saving
import ./stars { Stars }

pub view Welcome() {
  <div class="welcome">
    <section class="panel paper">
      <h2>"You're keeping the island's power tonight."</h2>
      <p>
        "When kettles and saws outrun the supply, the generators slow down, and every motor's hum sinks with them. "
        "The choir takes its pitch from the refrigerator in the hall. The piano does not."
      </p>
      <p>
        "Work the water gate, the diesel and the hot water heaters to "
        <b>"keep the choir in tune, the streets lit and the town clock right."</b>
      </p>
      <div class="samples" role="group" aria-label="Have a listen">
        <span><Icon name={icons.headphones}/>"Have a listen"</span>
        for sample in Sample.all {
          <button aria-pressed={samples.playing == sample} on.click={samples.start_or_stop(sample)}>
            {sample.label}
          </button>
        }
      </div>
    </section>
    <section class="panel" aria-label="Choose an evening">
      <div class="evenings">
        for evening in Evening.all { <EveningCard evening={evening}/> }
      </div>
      <p class="advice">{evenings.advice(game.island.evening)}</p>
      <div class="begin">
        <button class="primary" on.click={game.begin(is_towel_down: true)}>
          <Icon name={icons.ear}/>"Play by ear"
        </button>
        <button on.click={game.begin(is_towel_down: false)}>
          <Icon name={icons.gauge}/>"Play with the meters"
        </button>
        <small>"The hour takes three minutes."</small>
      </div>
    </section>
  </div>
}

view EveningCard(evening: Evening) {
  <button
    class="plain evening"
    aria-pressed={game.island.evening == evening}
    on.click={game.choose(evening)}
  >
    <b>{evening.day}</b>
    <span>{evening.title}</span>
    if saving.best_for(evening) is some(best) {
      <small class="best">
        <Stars won={best.stars}/>
        " {best.in_tune_percent}% in tune"
        if best.is_by_ear { ", by ear" }
      </small>
    }
  </button>
}
