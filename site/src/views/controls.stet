// The three things that the keeper can work.
import icons { Icon }
import widgets/shortcuts { KeyCaps }
import ../game
import ../rules/demand
import ../rules/diesel { Diesel }
import ../rules/heaters { Heaters }
import ./finger { Drag }
import ./words

pub view Controls() {
  <div class="controls"><WaterGate/><DieselPanel/><HeaterPanel/></div>
}

view WaterGate() {
  live hydro = game.island.hydro

  <section class="panel gate" aria-label="Water">
    <header>
      <h2><Icon name={icons.droplets}/>"Water gate"</h2>
      <KeyCaps keys="left"/><KeyCaps keys="right"/>
      <strong>{words.kilowatts(@hydro.watts())}</strong>
    </header>
    <div class="winch">
      <button class="icon" aria-label="Close the gate a little" on.click={game.close_gate()}>
        <Icon name={icons.minus}/>
      </button>
      <GateSlider/>
      <button class="icon" aria-label="Open the gate a little" on.click={game.open_gate()}>
        <Icon name={icons.plus}/>
      </button>
    </div>
    <p class="state" class.trouble={@hydro.is_starved()}>
      if @hydro.is_starved() {
        "The pond is dry. Only the stream is left."
      } else {
        "More water raises the pitch."
      }
    </p>
    <Reserve
      name="Pond"
      left={@hydro.pond_percent()}
      full={100}
      reading="{@hydro.pond_percent()}%"
    />
  </section>
}

// This is the 1.1rem of controls.css. The handle's middle stops half of it short of each end.
const handle_pixels = 17.6

// The browser sets this for the mouse, the keys and a tap. It would also set it as soon as a finger
// landed, so the styles keep it from following fingers, and a sideways drag is followed here.
view GateSlider() {
  var drag = Drag(:gate)

  fn set_to(event: PointerEvent) {
    share = (event.x - handle_pixels / 2.0) / (event.width - handle_pixels)
    game.set_gate((share * 100.0).round().to_int_clamped())
  }

  <input
    type="range"
    aria-label="Water gate"
    min="0"
    max="100"
    autofocus
    style.--opened="{game.island.hydro.gate_percent()}%"
    value={Int(game.island.hydro.setting)}
    on.input={game.set_gate(value)}
    on.pointerdown={_ = @drag.land(event)}
    on.pointermove={if @drag.follow(event) { set_to(event) }}
    on.pointerup={if @drag.lift(event) { set_to(event) }}
    on.pointercancel={@drag.let_go()}
  />
}

view DieselPanel() {
  live engine = game.island.diesel
  live offer =
    "{words.kilowatts(diesel.full_watts)}, after {words.minutes(diesel.warm_up_seconds)} to warm"

  <section class="panel diesel" aria-label="Diesel">
    <header>
      <h2><Icon name={icons.fuel}/>"Diesel"</h2>
      <KeyCaps keys="d"/>
      <strong>{words.kilowatts(@engine.watts)}</strong>
    </header>
    <button
      class="lever"
      class.thrown={@engine.is_on()}
      disabled={@engine.fuel_seconds == 0}
      on.click={game.make_move(:switch_diesel)}
    >
      if @engine.is_on() { "Stop the diesel" } else { "Start the diesel" }
    </button>
    <p class="state" class.trouble={@engine.fuel_seconds == 0}>
      {words.diesel_state(@engine) else @offer}
    </p>
    <Reserve
      name="Fuel"
      left={@engine.fuel_seconds}
      full={Int(game.island.evening.fuel_minutes) * 60}
      reading={words.minutes(@engine.fuel_seconds)}
    />
  </section>
}

view HeaterPanel() {
  live tanks = game.island.heaters
  live is_too_cold = not @tanks.is_postponed and not @tanks.can_be_postponed()
  live has_power = game.island.is_lit(demand.heater_street)

  <section class="panel heaters" aria-label="Heaters">
    <header>
      <h2><Icon name={icons.bath}/>"Heaters"</h2>
      <KeyCaps keys="h"/>
      <strong>{words.heater_power(game.island)}</strong>
    </header>
    <button
      class="lever"
      class.thrown={@tanks.is_postponed}
      disabled={@is_too_cold}
      on.click={game.make_move(:switch_heaters)}
    >
      if @tanks.is_postponed { "Let them heat" } else { "Postpone them" }
    </button>
    <p class="state" class.trouble={@is_too_cold or not @has_power}>
      {words.heater_state(game.island)}
    </p>
    <Reserve
      name="Hot water"
      left={@tanks.seconds_in_hand()}
      full={Heaters().seconds_in_hand()}
      reading={words.minutes(@tanks.seconds_in_hand())}
    />
  </section>
}

view Reserve(name: Str, left: Int, full: Int, reading: Str) {
  <div class="reserve" class.low={left * 5 < full}>
    <span>{name}</span>
    <div class="level"><div style.width="{left * 100 / full}%"></div></div>
    <span class="reading">{reading}</span>
  </div>
}
