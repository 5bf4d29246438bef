// What the islanders switch on, and when.
import ./protection { Protection, Street }

// When several go on together, each follows the one before it by the gap.
pub table Appliance | watts: Int | gap_seconds: Int {
  kettle            | 2000       | 6
  saw               | 12_000     | 40
}

pub data Happening {
  minute: u8,
  minutes_long: u8,
  count: u8,
  appliance: Appliance,
  street: Street,

  // A happening with no notice is a surprise.
  notice: Text? = none,
}

pub fn Happening.start_second(self) -> Int { Int(@minute) * 60 }

// Returns the second at which the last of its appliances goes off.
pub fn Happening.end_second(self) -> Int {
  @start_second() + Int(@minutes_long) * 60 + (Int(@count) - 1) * @appliance.gap_seconds
}

pub fn Happening.peak_watts(self) -> Int { @appliance.watts * @count }

pub fn Happening.switched_on(self, second: Int) -> Int {
  claim result == @count_at(second)
  claim 0 <= result <= @count

  var count = 0
  for place in 0..Int(@count) {
    on_for = second - @start_second() - place * @appliance.gap_seconds
    if 0 <= on_for < Int(@minutes_long) * 60 { count += 1 }
  }

  count
}

// Each appliance is on for the same time, beginning a gap after the one before it.
spec fn Happening.count_at(self, second: Int) -> Int {
  range_list(0, @count).count(place => {
    from = 60 * @minute + place * @appliance.gap_seconds
    from <= second < from + 60 * @minutes_long
  })
}

spec fn Happening.watts_at(self, second: Int) -> Int {
  opaque

  claim 0 <= result <= 255 * 12_000

  @count_at(second) * @appliance.watts
}

// The powerhouse and the town clock have a line of their own, which is never cut.
const powerhouse_watts = 4000

pub const heater_street = Street.brae

table lamp_watts(street: Street) -> Int {
  :quarry   => 7000
  :boatyard => 6000
  :shore    => 10_000
  :brae     => 6000
  :hall     => 5000
}

// This is what one street would take at 50 Hz, if it were lit.
pub spec fn street_watts(
  street: Street,
  happenings: [Happening],
  second: Int,
  heater_watts: Int,
) -> Int {
  heaters = if street == :brae { heater_watts } else { 0 }
  lamp_watts(street) + heaters + appliance_watts(street, happenings, second)
}

spec fn appliance_watts(street: Street, happenings: [Happening], second: Int) -> Int {
  happenings.sum(it => if it.street == street { it.watts_at(second) } else { 0 })
}

// Returns what all the lit streets would take at 50 Hz.
pub fn rated_watts(
  happenings: [Happening],
  second: Int,
  protection: Protection,
  heater_watts: Int,
) -> Int {
  // Besides the powerhouse, a lit street counts in full and a dark one not at all.
  claim result
    == 4000 + Street.all.sum(street => {
      if protection.is_lit(street) {
        street_watts(street, happenings, second, heater_watts)
      } else {
        0
      }
    })

  claim if heater_watts >= 0 {
    0 <= result <= 38_000 + heater_watts + happenings.size * 255 * 12_000
  }

  proof adds_up_by_street(happenings, second, protection)
  lamps = Street.all.filter(street => protection.is_lit(street)).sum(lamp_watts)
  heaters = if protection.is_lit(heater_street) { heater_watts } else { 0 }
  appliances = happenings.sum(it => {
    if protection.is_lit(it.street) { it.switched_on(second) * it.appliance.watts } else { 0 }
  })

  powerhouse_watts + lamps + heaters + appliances
}

// Nobody loses their lights for nothing: a cut always takes at least 5 kW off the generators.
pub proof fn a_cut_lightens_the_load(
  happenings: [Happening],
  second: Size,
  heater_watts: Size,
  before: Protection,
  after: Protection,
) {
  require any street: Street { before.is_lit(street) and not after.is_lit(street) }

  claim rated_watts(happenings, second, after, heater_watts) + 5000
    <= rated_watts(happenings, second, before, heater_watts)
}

proof fn adds_up_by_street(happenings: [Happening], second: Int, protection: Protection) {
  claim happenings.sum(it => if protection.is_lit(it.street) { it.watts_at(second) } else { 0 })
    == Street.all.sum(street => {
      if protection.is_lit(street) { appliance_watts(street, happenings, second) } else { 0 }
    })

  if happenings.size > 0 { adds_up_by_street(happenings[1..], second, protection) }
}
