// All that the synthesizer is told about the island.
import ../rules/demand { Appliance, Happening }
import ../rules/diesel { Diesel }
import ../rules/evenings { Evening }
import ../rules/grid { Grid }
import ../rules/mains
import ../rules/protection { Street }
import ./songs

pub data Scene {
  // This is the evening whose round is being sung, and how far in. Without a time, it just runs on.
  rehearsal: Evening? = none,
  seconds: F64? = none,

  // The mains' frequency, as a share of 50 Hz.
  pitch: F64 = 1.0,
  is_hall_lit: Bool = false,
  dark_streets: Int = 0,
  kettles: Int = 0,
  saws: Int = 0,

  // The diesel's speed, as a share of its usual one.
  diesel_speed: F64 = 0.0,
  is_over: Bool = false,

  // This changes whenever the island gets to a moment other than by running up to it. It's a count
  // and not a flag, since the synthesizer may be sent only the latest of several scenes.
  jumps: Int = 0,
}

pub fn Scene.of(grid: Grid) -> Scene {
  claim result.is_over == grid.is_over()

  // The pitch is the frequency, to far less than the millionth of a hertz that the grid counts in.
  claim if not grid.is_over() {
    (result.pitch * 50_000_000.0 - F64(grid.frequency)).abs() <= 0.001
  }

  // A running diesel turns with the mains.
  claim if not grid.is_over() and grid.diesel.engine == :running {
    result.diesel_speed == result.pitch
  }

  // Power never comes from a diesel that sounds too slow to give it, whatever its switch says.
  claim if not grid.is_over() {
    result.diesel_speed >= result.pitch * F64(grid.diesel.watts) / 40_000.0 - 0.000001
  }

  // The choir is rehearsing all evening, and has light just when Hall Square does.
  claim if not grid.is_over() {
    result.rehearsal == grid.evening and result.is_hall_lit == grid.is_lit(:hall)
  }

  // Every kettle and saw that has power is heard, and no other.
  claim if not grid.is_over() {
    result.kettles == with_power(grid, grid.evening.happenings(), :kettle)
      and result.saws == with_power(grid, grid.evening.happenings(), :saw)
  }

  if grid.is_over() { return Scene { is_over: true } }
  pitch = pitch_of(grid.frequency)
  Scene {
    rehearsal: grid.evening,
    seconds: songs.seconds_long * F64(grid.second()) / F64(evenings.seconds_long),
    pitch,
    is_hall_lit: grid.is_lit(:hall),
    dark_streets: Street.all.count(street => not grid.is_lit(street)),
    kettles: running_anywhere(grid, :kettle),
    saws: running_anywhere(grid, :saw),
    diesel_speed: speed_of(grid.diesel, pitch),
  }
}

pub fn pitch_of(frequency: Int) -> F64 { F64(frequency) / F64(mains.nominal) }

// Only what time has run through is struck, and not what a jump has landed on or passed over.
pub fn Scene.sounds_a_breaker_after(self, before: Scene) -> Bool {
  @jumps == before.jumps and before.rehearsal is not none and @dark_streets > before.dark_streets
}

pub fn Scene.rings_the_bell_after(self, before: Scene) -> Bool {
  @jumps == before.jumps and @is_over and not before.is_over
}

spec fn with_power(grid: Grid, happenings: [Happening], appliance: Appliance) -> Int {
  happenings.sum(it => {
    has_power = it.appliance == appliance and grid.is_lit(it.street)
    if has_power { it.switched_on(grid.second()) } else { 0 }
  })
}

fn running_anywhere(grid: Grid, appliance: Appliance) -> Int {
  claim result == with_power(grid, grid.evening.happenings(), appliance)

  proof adds_up_by_street(grid, grid.evening.happenings(), appliance)
  Street.all.sum(street => grid.running(appliance, street))
}

proof fn adds_up_by_street(grid: Grid, happenings: [Happening], appliance: Appliance) {
  claim with_power(grid, happenings, appliance) == Street.all.sum(street => {
    if not grid.is_lit(street) { return 0 }
    happenings.sum(it => {
      if it.appliance == appliance and it.street == street {
        it.switched_on(grid.second())
      } else {
        0
      }
    })
  })

  if happenings.size > 0 { adds_up_by_street(grid, happenings[1..], appliance) }
}

// The diesel gathers speed as it warms, and is then locked to the mains. Once stopped, it slows as
// it sheds its load, and may be started again before it has.
fn speed_of(engine: Diesel, pitch: F64) -> F64 {
  running_down = pitch * F64(engine.watts) / F64(diesel.full_watts)
  match engine.engine {
    :warming(left) => max(1.0 - 0.75 * F64(left) / F64(diesel.warm_up_seconds), running_down)
    :running => pitch
    :stopped => running_down
  }
}
