// A grid as it once stood, less its trace. That only ever grows, so a later grid still has it, and
// Grid.back_at puts the two together.
import ./diesel { Diesel }
import ./grid { Grid }
import ./heaters { Heaters }
import ./hydro { Hydro }
import ./mains { Frequency, TownClock }
import ./outages { Outage }
import ./protection { Protection }

pub type Still {
  pub readonly second: Int,
  pub readonly frequency: Frequency,
  pub readonly hydro: Hydro,
  pub readonly diesel: Diesel,
  pub readonly heaters: Heaters,
  pub readonly protection: Protection,
  pub readonly outages: List<Outage>,
  pub readonly clock: TownClock,
  pub readonly whole: ProofOnly<Grid>,
}
  claim @second == @whole.trace.size
    and @frequency == @whole.frequency
    and @hydro == @whole.hydro
    and @diesel == @whole.diesel
    and @heaters == @whole.heaters
    and @protection == @whole.protection
    and @outages == @whole.outages
    and @clock == @whole.clock

pub fn Still.of(grid: Grid) -> Still {
  claim result.whole == grid

  Still {
    second: grid.second(),
    frequency: grid.frequency,
    hydro: grid.hydro,
    diesel: grid.diesel,
    heaters: grid.heaters,
    protection: grid.protection,
    outages: grid.outages,
    clock: grid.clock,
    whole: proof_only(grid),
  }
}
