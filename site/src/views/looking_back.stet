// The moment that a report is looking back at, and the figures as they stood then.
import icons { Icon }
import widgets/shortcuts { KeyCaps }
import ../game
import ../moment
import ./words

pub view LookingBack() {
  <section class="panel looking-back" aria-label="Looking back">
    <header>
      <h3 class="moment">{words.time_to_the_second(moment.second)}</h3>
      <p class="hint">
        "Choose a moment on the strip" <KeyCaps keys="left"/><KeyCaps keys="right"/>
      </p>
      <div class="actions">
        <button class="listen" aria-keyshortcuts="L" on.click={moment.listen_or_stop()}>
          if moment.is_listening {
            <Icon name={icons.square}/>"Stop listening"
          } else {
            <Icon name={icons.headphones}/>"Listen from here"
          }
        </button>
        <KeyCaps keys="l"/>
        <button disabled={game.island.is_over()} on.click={game.take_over(is_towel_down: false)}>
          <Icon name={icons.gauge}/>"Take over with the meters"
        </button>
        <button disabled={game.island.is_over()} on.click={game.take_over(is_towel_down: true)}>
          <Icon name={icons.ear}/>"Take over by ear"
        </button>
      </div>
    </header>
    <Figures/>
  </section>
}

view Figures() {
  live island = game.island

  <dl class="figures">
    <Figure
      name="Pitch"
      value={words.hertz(@island.frequency)}
      note={words.pitch(@island.frequency)}
    />
    <Figure name="Town clock" value={words.clock_error(@island.clock_error_ms())}/>
    <Figure name="Supply" value={words.kilowatts(@island.supply())}/>
    <Figure name="Demand" value={words.kilowatts(@island.demand())}/>
    <Figure name="Gate setting" value="{@island.hydro.setting}%"/>
    <Figure name="Pond" value="{@island.hydro.pond_percent()}%"/>
    <Figure
      name="Diesel"
      value={words.kilowatts(@island.diesel.watts)}
      note={words.diesel_state(@island.diesel) else "Stopped"}
    />
    <Figure name="Fuel" value={words.minutes(@island.diesel.fuel_seconds)}/>
    <Figure name="Heaters" value={words.heater_power(@island)} note={words.heater_state(@island)}/>
    <Figure name="Hot water" value={words.minutes(@island.heaters.seconds_in_hand())}/>
  </dl>
}

view Figure(name: Str, value: Str, note: Str? = none) {
  <div>
    <dt>{name}</dt>
    <dd>{value}</dd>
    if note is some(text) { <dd class="note">{text}</dd> }
  </div>
}
