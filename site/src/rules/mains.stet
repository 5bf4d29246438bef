// How the frequency follows the balance of power, and how the town clock follows the frequency.
// Everything is a whole number, so no cycle is ever lost to rounding.

pub const hertz = 1_000_000
pub const nominal = 50 * hertz

// The turbine can't be driven faster than this.
pub const runaway = 60 * hertz

// A frequency is counted in millionths of a hertz.
pub type Frequency = Int where 0 <= it <= runaway

// Returns the frequency a second later. The flywheel is of such a weight that each spare watt adds
// a millionth of a hertz.
pub fn swing(frequency: Frequency, supply: Int, demand: Int) -> Frequency {
  claim (result > frequency) == (supply > demand and frequency < runaway)
  claim (result < frequency) == (supply < demand and frequency > 0)

  (frequency + supply - demand).clamp(0, runaway)
}

// Returns the watts that a load really takes. Motors that turn slower do less work, which is why a
// small shortfall settles at a lower pitch and doesn't sink for ever.
pub fn drawn_at(frequency: Frequency, rated_watts: Int) -> Int {
  claim if frequency == nominal { result == rated_watts }

  rated_watts * frequency / nominal * frequency / nominal
}

// The clock is a motor with gears. It knows nothing of time, and calls every 50 cycles a second.
pub type TownClock { pub readonly microcycles: Int }

pub fn TownClock.new() -> TownClock { TownClock { microcycles: 0 } }

pub fn TownClock.run_for_a_second(edit self, frequency: Frequency) {
  claim @microcycles == old @microcycles + frequency

  @microcycles += frequency
}

pub fn TownClock.cycles(self) -> Int {
  claim result * 1_000_000 <= @microcycles < (result + 1) * 1_000_000

  @microcycles.floor_div(hertz)
}

// Returns how far the hands have moved, in milliseconds.
pub fn TownClock.shown_ms(self) -> Int {
  claim result * 50 == @cycles() * 1000

  @cycles() * 20
}
