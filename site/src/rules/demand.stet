// What the islanders switch on, and when.
import ./protection { Protection, Street }

// When several go on together, each follows the one before it by the gap.
pub table Appliance | watts: Int | gap_seconds: Int {
  kettle            | 2000       | 6
  saw               | 12_000     | 40
}

pub data Happening {
  minute: u8,
  minutes_long: u8,
  count: u8,
  appliance: Appliance,
  street: Street,

  // A happening with no notice is a surprise.
  notice: Text? = none,
}

pub fn Happening.start_second(self) -> Int { Int(@minute) * 60 }

// Returns the second at which the last of its appliances goes off.
pub fn Happening.end_second(self) -> Int {
  @start_second() + Int(@minutes_long) * 60 + (Int(@count) - 1) * @appliance.gap_seconds
}

pub fn Happening.peak_watts(self) -> Int { @appliance.watts * @count }

pub fn Happening.switched_on(self, second: Int) -> Int {
  var count = 0
  for place in 0..Int(@count) {
    on_for = second - @start_second() - place * @appliance.gap_seconds
    if 0 <= on_for < Int(@minutes_long) * 60 { count += 1 }
  }

  count
}

// The powerhouse and the town clock have a line of their own, which is never cut.
const powerhouse_watts = 4000

pub const heater_street = Street.brae

table lamp_watts(street: Street) -> Int {
  :quarry   => 7000
  :boatyard => 6000
  :shore    => 10_000
  :brae     => 6000
  :hall     => 5000
}

// Returns what all the lit streets would take at 50 Hz.
pub fn rated_watts(
  happenings: [Happening],
  second: Int,
  protection: Protection,
  heater_watts: Int,
) -> Int {
  lamps = Street.all.filter(street => protection.is_lit(street)).sum(lamp_watts)
  heaters = if protection.is_lit(heater_street) { heater_watts } else { 0 }
  appliances = happenings.sum(it => {
    if protection.is_lit(it.street) { it.switched_on(second) * it.appliance.watts } else { 0 }
  })

  powerhouse_watts + lamps + heaters + appliances
}
