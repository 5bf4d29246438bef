// The three evenings that can be played. Each runs from seven o'clock until eight.
import ./demand { Happening }
import ./protection { Street }

pub const seconds_long = 3600

pub table Evening | day: Str    | title: Str             | pond_percent: u8 | fuel_minutes: u8 {
  monday          | "Monday"    | "A quiet rehearsal"    | 90               | 30
  wednesday       | "Wednesday" | "Overtime at the yard" | 75               | 28
  saturday        | "Saturday"  | "The cup final"        | 50               | 38
}

pub table advice(evening: Evening) -> Str {
  :monday    => "There's plenty of water. Follow the kettles with the gate, and postpone the heaters for the tea break."
  :wednesday => "The saws will want more than the turbine can give. Start the diesel four minutes ahead of them."
  :saturday  => "The pond is low, and every kettle goes on at half time. Spend the diesel's fuel well."
}

pub fn Evening.happenings(self) -> [Happening] {
  // This is what keeps the sums of demand from overflowing.
  claim result.size <= 100

  match self {
    :monday => monday
    :wednesday => wednesday
    :saturday => saturday
  }
}

fn kettles(count: u8, street: Street, at: u8, notice: Text? = none) -> Happening {
  Happening { minute: at, minutes_long: 5, count, appliance: :kettle, street, notice }
}

fn saws(count: u8, street: Street, at: u8, until: u8, notice: Text? = none) -> Happening {
  Happening { minute: at, minutes_long: until - at, count, appliance: :saw, street, notice }
}

const monday: List<Happening> = [
  kettles(4, :shore, at: 4, notice: "Supper"),
  saws(1, :boatyard, at: 14, until: 22, notice: "A late job"),
  kettles(3, :quarry, at: 19),
  kettles(7, :shore, at: 27, notice: "The ferry's in"),
  kettles(24, :hall, at: 39, notice: "Tea break"),
  kettles(4, :brae, at: 50),
]

const wednesday: List<Happening> = [
  saws(1, :boatyard, at: 3, until: 8, notice: "First planks"),
  kettles(4, :brae, at: 6),
  kettles(10, :shore, at: 13, notice: "Supper"),
  saws(5, :boatyard, at: 23, until: 38, notice: "The whole yard"),
  kettles(5, :quarry, at: 29),
  kettles(3, :shore, at: 34),
  kettles(15, :hall, at: 44, notice: "Tea break"),
  saws(1, :quarry, at: 53, until: 56),
]

const saturday: List<Happening> = [
  kettles(8, :shore, at: 3, notice: "Neighbors call"),
  saws(2, :quarry, at: 10, until: 17, notice: "Stone cutting"),
  kettles(4, :brae, at: 14),
  kettles(46, :shore, at: 24, notice: "Half time"),
  saws(1, :boatyard, at: 34, until: 37),
  saws(3, :boatyard, at: 40, until: 46, notice: "A rush repair"),
  kettles(5, :quarry, at: 43),
  kettles(14, :hall, at: 50, notice: "Tea break"),
]
