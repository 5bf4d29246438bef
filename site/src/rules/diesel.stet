// The diesel engine. It's slow to start, has no throttle, and burns fuel whenever it turns.

pub const full_watts = 40_000
pub const warm_up_seconds = 240

// It takes up its load, and sheds it, at this many watts a second.
const ramp_speed = 200

pub type Engine = stopped | warming(seconds_left: Int) | running

pub type Diesel {
  pub readonly engine: Engine,
  pub readonly watts: Int,
  pub readonly fuel_seconds: Int,
}
  claim 0 <= @watts <= full_watts
  claim @fuel_seconds >= 0
  claim @engine == :stopped or @fuel_seconds > 0
  claim if @engine is :warming(left) { 0 < left <= warm_up_seconds }

// This is at least as much as it could still supply. It burns no fuel while it runs down, so part
// of what was burned in warming up is counted as stored for that.
pub spec fn Diesel.joules_left(self) -> Int {
  claim result >= 0

  run_down_seconds = full_watts / ramp_speed
  stored = match @engine {
    :stopped => run_down_seconds * @watts
    :warming(left) => run_down_seconds * @watts + (warm_up_seconds - left) * full_watts
    :running => run_down_seconds * full_watts
  }

  @fuel_seconds * full_watts + stored
}

pub fn Diesel.new(fuel_minutes: u8) -> Diesel {
  Diesel { engine: :stopped, watts: 0, fuel_seconds: Int(fuel_minutes) * 60 }
}

pub fn Diesel.is_on(self) -> Bool { @engine != :stopped }

pub fn Diesel.start_or_stop(edit self) {
  can_start = not @is_on() and @fuel_seconds > 0
  @engine = if can_start { :warming(warm_up_seconds) } else { :stopped }
}

pub fn Diesel.run_for_a_second(edit self) {
  claim if @watts > old @watts { old @engine == :running }
  claim @joules_left() <= old @joules_left() - old @watts
  claim @fuel_seconds == old @fuel_seconds - if old @engine == :stopped { 0 } else { 1 }

  target = if @engine == :running { full_watts } else { 0 }
  @watts += (target - @watts).clamp(-ramp_speed, ramp_speed)
  if @engine is :warming(left) {
    @engine = if left > 1 { :warming(left - 1) } else { :running }
  }

  if @is_on() { @fuel_seconds -= 1 }
  if @fuel_seconds == 0 { @engine = :stopped }
}
