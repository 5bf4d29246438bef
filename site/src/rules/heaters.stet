// The island's hot water heaters. Their work can be put off, and is then owed.

pub const usual_watts = 18_000
pub const catch_up_watts = 9000

// After eight minutes without heat the taps run cold, and people switch their heaters back on.
const cold_at_joules = usual_watts * 8 * 60

pub type Heaters { pub readonly is_postponed: Bool, pub readonly owed_joules: Int }
  claim @owed_joules >= 0
  // Heaters are never held off once the water is cold.
  claim if @is_postponed { @owed_joules < cold_at_joules }

pub fn Heaters.new() -> Heaters { Heaters { is_postponed: false, owed_joules: 0 } }

// Returns how long the heaters could stay off from now.
pub fn Heaters.seconds_in_hand(self) -> Int {
  max(cold_at_joules - @owed_joules, 0).ceil_div(usual_watts)
}

// A shorter wait than a minute would be over before anyone had noticed it.
pub fn Heaters.can_be_postponed(self) -> Bool { @seconds_in_hand() >= 60 }

pub fn Heaters.is_catching_up(self) -> Bool { not @is_postponed and @owed_joules > 0 }

pub fn Heaters.postpone_or_release(edit self) {
  @is_postponed = not @is_postponed and @can_be_postponed()
}

// Returns what the heaters ask for, if their street is lit.
pub fn Heaters.watts(self) -> Int {
  if @is_postponed { 0 } else { usual_watts + min(@owed_joules, catch_up_watts) }
}

pub fn Heaters.run_for_a_second(edit self, has_power: Bool) {
  @owed_joules += usual_watts - if has_power { @watts() } else { 0 }
  if @owed_joules >= cold_at_joules { @is_postponed = false }
}
