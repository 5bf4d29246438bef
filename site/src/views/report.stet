// How the evening went: the whole pitch trace, the clock's error, and who lost their lights.
import ../game
import ../rules/evenings { Evening }
import ../rules/grid { Grid }
import ../rules/mains
import ../rules/outages { Outage }
import ../rules/recording { Recording }
import ../rules/verdict { Verdict }
import ./clock_face { ClockFace }
import ./looking_back { LookingBack }
import ./stars { Stars }
import ./strip { Strip }
import ./words

const cycles_due = evenings.seconds_long * mains.nominal / mains.hertz

table headline(stars: Int) -> Str {
  3    => "Nobody noticed a thing."
  2    => "A decent night's work."
  1    => "There will be talk in the shop."
  else => "The pianist would like a word."
}

pub view Report(played: Recording) {
  live grid = played.grid
  live outcome = Verdict.of(@grid)

  <section class="report" aria-label="The evening's report">
    <header>
      <div class="headline">
        // The focus isn't put on a button, since the player may still be pressing keys.
        <h2 tabindex="-1" autofocus>{headline(@outcome.stars())}</h2>
        <Stars won={@outcome.stars()}/>
      </div>
      if game.session.is_all_by_ear() { <span class="badge primary">"All by ear"</span> }
      if game.session.is_practice() { <span class="badge">"Practice"</span> }
      <div class="onward">
        if game.session.is_practice() {
          <button on.click={game.back_to_the_real_evening()}>"Back to the real evening"</button>
        }
        <button on.click={game.choose(@grid.evening)}>"Play {@grid.evening.day} again"</button>
        if Evening.all.get(Int(@grid.evening) + 1) is some(next) {
          <button class="primary" on.click={game.choose(next)}>"On to {next.day}"</button>
        }
      </div>
    </header>
    <Strip played={played}/>
    <LookingBack/>
    <div class="findings">
      <ClockFinding grid={@grid} is_met={@outcome.meets(:clock)}/>
      <Finding
        title="In tune for {@outcome.in_tune_percent}% of the hour"
        goal="{verdict.in_tune_goal_percent}% or more in the green band"
        is_met={@outcome.meets(:choir)}
      >
        (lowest, highest) = @grid.extremes()
        <p>"Lowest: {extreme(lowest)}"</p>
        <p>"Highest: {extreme(highest)}"</p>
      </Finding>
      <LightsFinding outages={@grid.outages} is_met={@outcome.meets(:lights)}/>
    </div>
  </section>
}

fn extreme(frequency: Int) -> Text { "{words.hertz(frequency)}, {words.pitch(frequency)}" }

view ClockFinding(grid: Grid, is_met: Bool) {
  <Finding
    title="The town clock is {words.clock_error(grid.clock_error_ms())}"
    goal="ending within {verdict.clock_goal_ms / 1000} seconds"
    is_met={is_met}
  >
    <div class="clock">
      <svg viewBox="-54 -62 108 116" aria-hidden="true">
        <ClockFace shown_ms={grid.clock.shown_ms()} true_ms={grid.second() * 1000}/>
      </svg>
      <p>
        "You generated {grid.clock.cycles().with_commas()} cycles, and an hour should have {cycles_due.with_commas()}. "
        "The clock counts 50 to the second."
      </p>
    </div>
  </Finding>
}

view LightsFinding(outages: [Outage], is_met: Bool) {
  live cuts = outages.size.with_noun("power cut", "power cuts")

  <Finding
    title={if outages.is_empty() { "Every street stayed lit" } else { @cuts }}
    goal="no cuts"
    is_met={is_met}
  >
    if outages.is_empty() {
      <p>"The relays had nothing to do."</p>
    } else {
      <ul>
        for i, outage in outages key i {
          until = outage.until else evenings.seconds_long
          <li>
            "{outage.street.title}, {words.time_of_day(outage.from)} to {words.time_of_day(until)}"
          </li>
        }
      </ul>
    }
  </Finding>
}

view Finding(title: Str, goal: Str, is_met: Bool, children: view()) {
  <article class="panel finding" class.met={is_met}>
    <h3>{title}</h3>
    <div>children()</div>
    <footer>
      if is_met { "★ A star for {goal}" } else { "☆ Missed the star for {goal}" }
    </footer>
  </article>
}
