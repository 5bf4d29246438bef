// The pond, the water gate and the turbine below them.

pub const full_watts = 100_000
pub const stream_watts = 30_000

// Water is counted by the energy that it will yield. A full pond holds 60 kilowatt-hours.
const full_pond = 216_000_000

// The gate is wound by a slow motor, which changes the flow by this many watts a second.
const gate_speed = 500

pub type Percent = Int where 0 <= it <= 100

pub type Hydro {
  pub readonly setting: Percent,
  pub readonly gate_watts: Int,
  pub readonly pond_joules: Int,
}
  claim 0 <= @gate_watts <= full_watts
  claim 0 <= @pond_joules <= full_pond

pub fn Hydro.new(setting: Percent, pond: Percent) -> Hydro {
  Hydro { setting, gate_watts: full_watts / 100 * setting, pond_joules: full_pond / 100 * pond }
}

pub fn Hydro.set_gate(edit self, setting: Percent) { @setting = setting }

// Once the pond is empty, the turbine gets only what the stream brings.
pub fn Hydro.watts(self) -> Int { min(@gate_watts, @pond_joules + stream_watts) }

pub fn Hydro.is_starved(self) -> Bool { @watts() < @gate_watts }

pub fn Hydro.gate_percent(self) -> Int { @gate_watts * 100 / full_watts }

// This rounds up, so that a pond which reads 0 is really empty.
pub fn Hydro.pond_percent(self) -> Int { (@pond_joules * 100).ceil_div(full_pond) }

pub fn Hydro.run_for_a_second(edit self) {
  // Every joule comes out of the pond, and water is lost only over the top of the dam.
  claim @pond_joules == min(old @pond_joules + stream_watts - old @watts(), full_pond)

  @pond_joules = min(@pond_joules + stream_watts - @watts(), full_pond)
  @gate_watts += (full_watts / 100 * @setting - @gate_watts).clamp(-gate_speed, gate_speed)
}
