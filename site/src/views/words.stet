// How the page writes its figures, and says what the diesel and the heaters are doing.
import ../rules/demand
import ../rules/diesel { Diesel }
import ../rules/grid { Grid }
import ../rules/mains
import ../rules/verdict

// The seconds are counted from seven o'clock.
pub fn time_of_day(second: Int) -> Text { "{7 + second / 3600}:{(second / 60 % 60).zero_pad(2)}" }

pub fn time_to_the_second(second: Int) -> Text {
  "{time_of_day(second)}:{(second % 60).zero_pad(2)}"
}

pub fn kilowatts(watts: Int) -> Text { "{(watts + 500) / 1000} kW" }

// This rounds up, so that it says 0 only when there's no time left.
pub fn minutes(seconds: Int) -> Text { "{seconds.ceil_div(60)} min" }

pub fn hertz(frequency: Int, places: Int = 2) -> Text {
  "{(F64(frequency) / F64(mains.hertz)).to_fixed(places)} Hz"
}

pub fn pitch(frequency: Int) -> Text {
  cents = verdict.cents(frequency)
  if cents == 0 { return "true to the piano" }
  cents.abs().with_noun("cent", "cents") + if cents < 0 { " flat" } else { " sharp" }
}

// A cycle is two hundredths of a second, so two places are exact.
pub fn clock_error(ms: Int) -> Text {
  if ms == 0 { return "dead right" }
  "{(F64(ms.abs()) / 1000.0).to_fixed(2)} s " + if ms < 0 { "slow" } else { "fast" }
}

// Returns none for a diesel that's standing ready, which each screen puts in its own way.
pub fn diesel_state(engine: Diesel) -> Text? {
  match engine.engine {
    :warming(left) => "Warming up, {minutes(left)} to go"
    :running if engine.watts < diesel.full_watts => "Taking up the load"
    :running => "At full power"
    :stopped if engine.fuel_seconds == 0 => "Out of fuel"
    :stopped if engine.watts > 0 => "Running down"
    :stopped => none
  }
}

pub fn heater_power(island: Grid) -> Text {
  kilowatts(if island.is_lit(demand.heater_street) { island.heaters.watts() } else { 0 })
}

pub fn heater_state(island: Grid) -> Text {
  tanks = island.heaters
  if not island.is_lit(demand.heater_street) { return "{demand.heater_street.title} is cut off" }
  if tanks.is_postponed { return "Off, and cooling" }
  if not tanks.can_be_postponed() { return "Too cold to wait" }
  if tanks.is_catching_up() { "Catching up" } else { "Keeping the baths hot" }
}

expect [-61_020, 0, 20].map(clock_error) == ["61.02 s slow", "dead right", "0.02 s fast"]
expect [0, 59, 540, 3600].map(time_of_day) == ["7:00", "7:00", "7:09", "8:00"]
expect [0, 979, 3600].map(time_to_the_second) == ["7:00:00", "7:16:19", "8:00:00"]
expect [499, 500, 56_000].map(kilowatts) == ["0 kW", "1 kW", "56 kW"]
expect [0, 1, 60, 61].map(minutes) == ["0 min", "1 min", "1 min", "2 min"]

expect [49_000_000, 50_000_100, 50_030_000].map(pitch)
  == ["35 cents flat", "true to the piano", "1 cent sharp"]
