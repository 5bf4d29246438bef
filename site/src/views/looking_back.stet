// The moment that a report is looking back at, and the figures as they stood then.
import icons { Icon }
import widgets/shortcuts { KeyCaps }
import ../game
import ../moment
import ../rules/diesel { Diesel }
import ./controls
import ./words

pub view LookingBack() {
  <section class="panel looking-back" aria-label="Looking back">
    <header>
      <h3 class="moment">{words.time_to_the_second(moment.second)}</h3>
      <p class="hint">
        "Choose a moment on the strip" <KeyCaps keys="left"/><KeyCaps keys="right"/>
      </p>
      <div class="actions">
        <button class="listen" aria-keyshortcuts="L" on.click={moment.listen_or_stop()}>
          if moment.is_listening {
            <Icon name={icons.square}/>"Stop listening"
          } else {
            <Icon name={icons.headphones}/>"Listen from here"
          }
        </button>
        <KeyCaps keys="l"/>
        <button disabled={game.island.is_over()} on.click={game.take_over(is_by_ear: false)}>
          <Icon name={icons.gauge}/>"Take over with the meters"
        </button>
        <button disabled={game.island.is_over()} on.click={game.take_over(is_by_ear: true)}>
          <Icon name={icons.ear}/>"Take over by ear"
        </button>
      </div>
    </header>
    <Figures/>
  </section>
}

view Figures() {
  live island = game.island

  <dl class="figures">
    <Figure
      name="Pitch"
      value={words.hertz(@island.frequency)}
      note={words.pitch(@island.frequency)}
    />
    <Figure name="Town clock" value={words.clock_error(@island.clock_error_ms())}/>
    <Figure name="Supply" value={words.kilowatts(@island.supply())}/>
    <Figure name="Demand" value={words.kilowatts(@island.demand())}/>
    <Figure name="Gate setting" value="{@island.hydro.setting}%"/>
    <Figure name="Pond" value="{@island.hydro.pond_percent()}%"/>
    <Figure
      name="Diesel"
      value={words.kilowatts(@island.diesel.watts)}
      note={diesel_note(@island.diesel)}
    />
    <Figure name="Fuel" value={words.minutes(@island.diesel.fuel_seconds)}/>
    <Figure
      name="Heaters"
      value={words.kilowatts(controls.heater_watts(@island))}
      note={controls.heater_state(@island)}
    />
    <Figure name="Hot water" value={words.minutes(@island.heaters.seconds_in_hand())}/>
  </dl>
}

// The control's own words for an idle diesel are an offer of 40 kW, which would read as a figure.
fn diesel_note(engine: Diesel) -> Text {
  is_idle = not engine.is_on() and engine.watts == 0 and engine.fuel_seconds > 0
  if is_idle { "Stopped" } else { controls.diesel_state(engine) }
}

view Figure(name: Str, value: Str, note: Str? = none) {
  <div>
    <dt>{name}</dt>
    <dd>{value}</dd>
    if note is some(text) { <dd class="note">{text}</dd> }
  </div>
}
