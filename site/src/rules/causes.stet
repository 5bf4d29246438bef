// Why the pitch did what it did.
import ./grid { Grid }

// This is what was at work through one second, once that second's moves had been made.
pub data Cause { supply: Int, demand: Int, is_diesel_on: Bool, are_heaters_postponed: Bool }

pub fn Cause.of(grid: Grid) -> Cause {
  Cause {
    supply: grid.supply(),
    demand: grid.demand(),
    is_diesel_on: grid.diesel.is_on(),
    are_heaters_postponed: grid.heaters.is_postponed,
  }
}

pub data Spell { from: Int, until: Int }

// Returns each unbroken run of the seconds in which something was so.
pub fn spells(was_so: [Bool]) -> List<Spell> {
  var found = List<Spell>()
  for second, is_so in was_so {
    if not is_so { continue }
    if second > 0 and was_so[second - 1] {
      found[found.size - 1].until = second + 1
    } else {
      found.push(Spell { from: second, until: second + 1 })
    }
  }

  found
}

test "the spells cover just the seconds when it was so, and never touch" (was_so: List<Bool>) {
  found = spells(was_so)
  expect found.flat_map(it => List.filled_by(it.until - it.from, i => it.from + i))
    == List.filled_by(was_so.size, i => i).filter(second => was_so[second])
  expect found.all(it => it.from < it.until)
  for i in 1..found.size { expect found[i - 1].until < found[i].from }
}
