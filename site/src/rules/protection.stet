// The relays that cut streets off to save the generators, and put them back afterward.
import ./mains { Frequency }

// This is the posted order. The notice on the page and the relays both read it from here.
pub table Street | title: Str      | cut_below: Int {
  quarry         | "Quarry Road"   | 48_000_000
  boatyard       | "Boatyard Lane" | 47_500_000
  shore          | "Shore Street"  | 47_000_000
  brae           | "Manse Brae"    | 46_500_000
  hall           | "Hall Square"   | 45_000_000
}

// One street comes back each time that the mains have stayed this high for this long.
pub const restore_from = 49_500_000
pub const restore_seconds = 60

// Keeping only a count means that no street can be dark while one before it is lit.
pub type Protection { dark_count: Int, pub readonly steady_seconds: Int }
  claim 0 <= @dark_count <= Street.all.size
  claim 0 <= @steady_seconds < restore_seconds

pub fn Protection.new() -> Protection { Protection { dark_count: 0, steady_seconds: 0 } }

pub fn Protection.is_lit(self, street: Street) -> Bool { Int(street) >= @dark_count }

// Streets come back last off, first on, whether by themselves or by hand.
pub fn Protection.is_next_back(self, street: Street) -> Bool { Int(street) == @dark_count - 1 }

pub proof fn keeps_the_posted_order(protection: Protection, earlier: Street, later: Street) {
  claim if Int(earlier) < Int(later) and protection.is_lit(earlier) { protection.is_lit(later) }
  claim if Int(earlier) < Int(later) { earlier.cut_below > later.cut_below }
}

pub fn Protection.watch_for_a_second(edit self, frequency: Frequency) {
  // A lit street is cut off if the frequency is under its posted figure, and at no other time.
  claim every street: Street {
    if (old self).is_lit(street) { @is_lit(street) == (frequency >= street.cut_below) }
  }

  // No street is put back on to mains that are still struggling.
  claim every street: Street {
    if @is_lit(street) and not (old self).is_lit(street) { frequency >= restore_from }
  }

  for street in Street.all {
    if frequency < street.cut_below { @dark_count = max(@dark_count, Int(street) + 1) }
  }

  if @dark_count == 0 or frequency < restore_from {
    @steady_seconds = 0
  } else if @steady_seconds + 1 < restore_seconds {
    @steady_seconds += 1
  } else {
    @bring_one_back()
  }
}

pub fn Protection.put_back(edit self, street: Street, frequency: Frequency) {
  if frequency >= restore_from and @is_next_back(street) { @bring_one_back() }
}

// Lights the last street that went off, and starts the minute again for any that are left.
fn Protection.bring_one_back(edit self) {
  require @dark_count > 0

  @dark_count -= 1
  @steady_seconds = 0
}
