// The whole island, a second at a time. The brief's three rules are claimed here, and so are those
// for water, fuel and heat. The claims spell out their figures, so a part's constant can't drift.
//
// The type comes first, then the ways to make and read a grid, then the two things that change one,
// which are a move and a second. The spec functions are together at the end.
import ./demand { Appliance }
import ./diesel { Diesel }
import ./evenings { Evening }
import ./heaters { Heaters }
import ./hydro { Hydro, Percent }
import ./mains { Frequency, TownClock }
import ./outages { Outage, has_no_stale_cut, is_logged_as_dark, log_outages }
import ./protection { Protection, Street }
import ./still { Still }

// This opening meets the lamps and the heaters exactly, so every evening begins in balance.
const first_gate = 56

// These are all the things that the player can do to the grid.
pub type Move = set_gate(Percent) | switch_diesel | switch_heaters | put_back(Street)

pub type Grid {
  pub readonly evening: Evening,
  pub readonly frequency: Frequency,
  pub readonly hydro: Hydro,
  pub readonly diesel: Diesel,
  pub readonly heaters: Heaters,
  pub readonly protection: Protection,
  pub readonly outages: List<Outage>,
  pub readonly clock: TownClock,

  // The frequency during each second so far, which is also the cycles generated in that second.
  pub readonly trace: List<Int>,
}
  // The town clock has counted exactly the cycles that were generated.
  claim @clock.microcycles == @trace.sum()
  // No street is ever lit while the frequency is under its posted figure.
  claim every street: Street {
    if @protection.is_lit(street) { @frequency >= street.cut_below }
  }
  // No count can outgrow the evening.
  claim @trace.size <= evenings.seconds_long
  claim every frequency in @trace { 0 <= frequency <= mains.runaway }
  claim 0 <= @clock.microcycles <= mains.runaway * @trace.size
  claim @heaters.owed_joules <= 18_000 * @trace.size
  // The star for the lights can't be won with a street in the dark.
  claim if @outages.is_empty() {
    every street: Street { @protection.is_lit(street) }
  }
  // Every dark street is in the log, as a cut that hasn't ended.
  claim every street: Street {
    @protection.is_lit(street) or is_logged_as_dark(@outages, street)
  }
  // A cut that hasn't ended is of a street that's dark, and is that street's only one.
  claim has_no_stale_cut(@outages, @protection)
  // Each cut in the log began at a second when the frequency was under that street's figure.
  claim every outage in @outages {
    0 <= outage.from <= @trace.size and @frequency_at(outage.from) < outage.street.cut_below
  }
  // The player reaches the pitch and the clock only by way of supply and demand.
  claim every method except [run_for_a_second] {
    @frequency == old @frequency
      and @clock == old @clock
      and @trace == old @trace
      and @evening == old @evening
  }
  // The player can't darken a street at a stroke, or light one on mains that are still struggling.
  claim every method except [run_for_a_second] {
    every street: Street {
      @is_lit(street) == (old self).is_lit(street) or (@is_lit(street) and @frequency >= 49_500_000)
    }
  }
  // Nothing wipes out a cut, or changes whose it was or when it began.
  claim every method {
    @outages.size >= old @outages.size and every i, before in old @outages {
      @outages[i].street == before.street and @outages[i].from == before.from
    }
  }
  // No move makes or loses any water, fuel or heat, or changes the supply at a stroke.
  claim every method except [run_for_a_second] {
    @hydro.pond_joules == old @hydro.pond_joules
      and @diesel.fuel_seconds == old @diesel.fuel_seconds
      and @heaters.owed_joules == old @heaters.owed_joules
      and @hydro.gate_watts == old @hydro.gate_watts
      and @diesel.watts == old @diesel.watts
      and @joules_left() <= old @joules_left()
  }

pub fn Grid.new(evening: Evening) -> Grid {
  // An evening starts with just the water and fuel that it allows, and with hot baths.
  claim result.evening == evening and result.heaters.owed_joules == 0
  claim result.trace.is_empty() and result.outages.is_empty()
  claim result.hydro.pond_joules * 100 == 60 * 3_600_000 * Int(evening.pond_percent)
  claim result.diesel.fuel_seconds == 60 * Int(evening.fuel_minutes)
  claim result.diesel.joules_left() == 40_000 * result.diesel.fuel_seconds

  Grid {
    evening,
    frequency: mains.nominal,
    hydro: Hydro(first_gate, evening.pond_percent),
    diesel: Diesel(evening.fuel_minutes),
    heaters: Heaters(),
    protection: Protection(),
    outages: [],
    clock: TownClock(),
    trace: [],
  }
}

// This is here and not in still.stet because only this file can build a Grid.
pub fn Grid.back_at(self, still: Still) -> Grid {
  proved require @goes_on_from(still.whole)

  claim result == still.whole

  Grid {
    evening: @evening,
    frequency: still.frequency,
    hydro: still.hydro,
    diesel: still.diesel,
    heaters: still.heaters,
    protection: still.protection,
    outages: still.outages,
    clock: still.clock,
    trace: @trace[..still.second],
  }
}

pub fn Grid.second(self) -> Int { @trace.size }

pub fn Grid.is_over(self) -> Bool { @second() == evenings.seconds_long }

pub fn Grid.is_lit(self, street: Street) -> Bool { @protection.is_lit(street) }

pub fn Grid.supply(self) -> Int {
  claim result == @turbine_watts() + @diesel.watts

  @hydro.watts() + @diesel.watts
}

pub fn Grid.demand(self) -> Int {
  claim never panics

  // It's the powerhouse's 4 kW and the streets' load, scaled by the square of the frequency.
  spec at_50_hertz = 4000 + Street.all.sum(street => @load_of(street))
  claim result == at_50_hertz * @frequency / 50_000_000 * @frequency / 50_000_000

  rated = demand.rated_watts(@evening.happenings(), @second(), @protection, @heaters.watts())
  mains.drawn_at(@frequency, rated)
}

// Returns how many of these appliances are switched on in a street, and have power.
pub fn Grid.running(self, appliance: Appliance, street: Street) -> Int {
  claim if not @is_lit(street) { result == 0 }

  if not @is_lit(street) { return 0 }
  @evening.happenings().sum(it => {
    if it.appliance == appliance and it.street == street { it.switched_on(@second()) } else { 0 }
  })
}

// This is negative if the town clock is slow.
pub fn Grid.clock_error_ms(self) -> Int {
  // The error is a fiftieth of a second for each whole cycle too many or too few.
  claim result == (@trace.sum().floor_div(1_000_000) - 50 * @trace.size) * 20

  @clock.shown_ms() - @second() * 1000
}

// Returns the lowest and the highest frequency of the evening, up to and including this moment.
pub fn Grid.extremes(self) -> (Int, Int) {
  claim every second in 0..=@trace.size { result.0 <= @frequency_at(second) <= result.1 }
  claim every it in [result.0, result.1] { it == @frequency or @trace.has(it) }

  // Nobody is told that a street was cut off though the pitch never fell far enough.
  claim every outage in @outages { result.0 < outage.street.cut_below }

  (min(@trace.min() else @frequency, @frequency), max(@trace.max() else @frequency, @frequency))
}

pub fn Grid.make_move(edit self, move: Move) {
  claim never panics

  // Each move works its own control, and no other. The diesel always starts from cold, and the
  // heaters won't wait once they're a second more than seven minutes behind.
  claim @hydro.setting == if move is :set_gate(setting) { setting } else { old @hydro.setting }
  claim @diesel.engine == match move {
    :switch_diesel if old @diesel.engine == :stopped and @diesel.fuel_seconds > 0 => :warming(240)
    :switch_diesel => :stopped
    else => old @diesel.engine
  }

  claim @heaters.is_postponed == match move {
    :switch_heaters => not old @heaters.is_postponed and @heaters.owed_joules < 18_000 * 421
    else => old @heaters.is_postponed
  }

  // The last street out is put back at once on mains of 49.5 Hz or more, and the minute starts
  // again. Any other attempt leaves no mark, and no other move touches the relays or the log.
  claim every street: Street {
    @is_lit(street) == ((old self).is_lit(street) or (old self).is_put_back_by(move, street))
  }

  spec is_any_put_back = any street: Street { (old self).is_put_back_by(move, street) }
  claim if is_any_put_back { @protection.steady_seconds == 0 }
  claim if not is_any_put_back { @protection == old @protection and @outages == old @outages }
  claim if move is :put_back(_) and not is_any_put_back { self == old self }

  // That street's cut ends at this second, and the log is otherwise as it was.
  claim @outages.size == old @outages.size
  claim every i, before in old @outages {
    ends_now = before.until is none and (old self).is_put_back_by(move, before.street)
    @outages[i].until == if ends_now { some(@trace.size) } else { before.until }
  }

  match move {
    :set_gate(setting) => @hydro.set_gate(setting)
    :switch_diesel => @diesel.start_or_stop()
    :switch_heaters => @heaters.postpone_or_release()
    :put_back(street) => {
      @protection.put_back(street, @frequency)
      log_outages(edit @outages, @protection, @trace.size)
    }
  }
}

pub fn Grid.run_for_a_second(edit self) {
  require not @is_over()

  // A panic would stop the evening dead, and no other claim would say anything about it.
  claim never panics

  // Pitch rises just when supply exceeds demand, and falls just when it's short.
  spec surplus = old @supply() - old @demand()
  claim (@frequency > old @frequency) == (surplus > 0 and old @frequency < mains.runaway)
  claim (@frequency < old @frequency) == (surplus < 0 and old @frequency > 0)

  // A street is cut off just when the frequency drops under its posted figure.
  claim every street: Street {
    if (old self).is_lit(street) { @is_lit(street) == (@frequency >= street.cut_below) }
  }

  // Nobody loses their lights while there's enough power to go round.
  claim every street: Street {
    if surplus >= 0 and (old self).is_lit(street) { @is_lit(street) }
  }

  // Nobody is left in the dark: each unbroken minute of good mains brings back the last street out.
  // No street comes back at any other time, so none does on mains that are still struggling.
  spec was_any_dark = any street: Street { not (old self).is_lit(street) }
  spec waited = old @protection.steady_seconds + 1
  claim @protection.steady_seconds
    == if was_any_dark and @frequency >= 49_500_000 { waited % 60 } else { 0 }
  claim every street: Street {
    is_due = waited == 60 and @frequency >= 49_500_000 and (old self).is_lit_beyond(street)
    if not (old self).is_lit(street) { @is_lit(street) == is_due }
  }

  // The log of cuts stays empty for just as long as every street stays lit.
  claim @outages.is_empty()
    == (old @outages.is_empty() and every street: Street { @is_lit(street) })

  // The clock advances by this second's cycles.
  claim @clock.microcycles == old @clock.microcycles + old @frequency
  claim @trace == old @trace + [old @frequency]
  claim @evening == old @evening

  // The pond gains what the stream brings and loses what the turbine supplied, up to its 60 kWh.
  claim @hydro.pond_joules
    == min(old @hydro.pond_joules + 30_000 - old @turbine_watts(), 60 * 3_600_000)

  // The gate moves toward its setting by half a percent.
  claim @hydro.setting == old @hydro.setting
  claim @hydro.gate_watts == nearer(old @hydro.gate_watts, @hydro.setting * 1000, 500)

  // The diesel burns fuel just when it's on, takes up its load only once it's warm, and otherwise
  // sheds it. It stops by itself only when the tank is empty.
  spec engine = old @diesel.engine
  claim @diesel.fuel_seconds == old @diesel.fuel_seconds - if engine == :stopped { 0 } else { 1 }
  claim @diesel.watts == nearer(old @diesel.watts, if engine == :running { 40_000 } else { 0 }, 200)
  claim @diesel.engine == match engine {
    _ if @diesel.fuel_seconds == 0 => :stopped
    :warming(left) => if left > 1 { :warming(left - 1) } else { :running }
    else => engine
  }

  // No power comes from nowhere, even while a stopped diesel runs down.
  claim @joules_left() <= old @joules_left() + 30_000 - old @supply()

  // Heat that's postponed or cut off is owed in full, and only the heaters pay it back, at their
  // 50 Hz rating. They come back on by themselves just when they're eight minutes behind.
  claim @heaters.owed_joules == old @heaters.owed_joules + 18_000 - old @heater_watts()
  claim @heaters.is_postponed == (old @heaters.is_postponed and @heaters.owed_joules < 18_000 * 480)

  next = mains.swing(@frequency, @supply(), @demand())
  @trace.push(@frequency)
  @clock.run_for_a_second(@frequency)
  @hydro.run_for_a_second()
  @diesel.run_for_a_second()
  @heaters.run_for_a_second(has_power: @protection.is_lit(demand.heater_street))
  @frequency = next
  @protection.watch_for_a_second(next)
  log_outages(edit @outages, @protection, @trace.size)
}

// The rest of the file is the spec functions that the claims are written in. None of them runs, and
// those that look like the code are kept apart from it so that one slip can't change both.

// Moves a value toward a target by at most one step.
spec fn nearer(value: Int, target: Int, step: Int) -> Int {
  if value < target { min(value + step, target) } else { max(value - step, target) }
}

// Every street that comes after this one in the posted order is lit.
spec fn Grid.is_lit_beyond(self, street: Street) -> Bool {
  every later: Street {
    if Int(later) > Int(street) { @is_lit(later) }
  }
}

spec fn Grid.is_put_back_by(self, move: Move, street: Street) -> Bool {
  move == :put_back(street)
    and @frequency >= 49_500_000
    and not @is_lit(street)
    and @is_lit_beyond(street)
}

// The turbine gets what the gate lets through, if the pond and the stream have that much.
spec fn Grid.turbine_watts(self) -> Int { min(@hydro.gate_watts, @hydro.pond_joules + 30_000) }

// A dark street draws nothing.
spec fn Grid.load_of(self, street: Street) -> Int {
  if not @is_lit(street) { return 0 }
  demand.street_watts(street, @evening.happenings(), @second(), @heater_watts())
}

// Heaters that are on take 18 kW, and up to half as much again for the heat that's owed.
spec fn Grid.heater_watts(self) -> Int {
  if @heaters.is_postponed or not @is_lit(:brae) { return 0 }
  18_000 + min(@heaters.owed_joules, 9000)
}

spec fn Grid.joules_left(self) -> Int { @hydro.pond_joules + @diesel.joules_left() }

spec fn Grid.frequency_at(self, second: Int) -> Int { @trace.get(second) else @frequency }

pub spec fn Grid.goes_on_from(self, earlier: Grid) -> Bool {
  @evening == earlier.evening
    and earlier.trace.size <= @trace.size
    and @trace[..earlier.trace.size] == earlier.trace
}
