// The log of cuts. The claims on Grid say how it agrees with the streets.
import ./protection { Protection, Street }

pub data Outage { street: Street, from: Int, until: Int? = none }

pub spec fn is_logged_as_dark(outages: [Outage], street: Street) -> Bool {
  any outage in outages { outage.street == street and outage.until is none }
}

pub spec fn has_no_stale_cut(outages: [Outage], protection: Protection) -> Bool {
  every i, outage in outages {
    if outage.until is none {
      not protection.is_lit(outage.street) and every j, other in outages {
        j == i or other.street != outage.street or other.until is not none
      }
    }
  }
}

pub fn log_outages(edit outages: List<Outage>, protection: Protection, second: Int) {
  claim outages.is_empty()
    == (old outages.is_empty() and every street: Street { protection.is_lit(street) })
  claim every street: Street {
    protection.is_lit(street) or is_logged_as_dark(outages, street)
  }

  // The earlier entries keep their street and their start, and any new one is for a fresh cut.
  claim every i, outage in outages {
    if (old outages).get(i) is some(before) {
      outage.street == before.street and outage.from == before.from
    } else {
      outage.from == second
        and not protection.is_lit(outage.street)
        and not is_logged_as_dark(old outages, outage.street)
    }
  }

  for street in Street.all {
    open = outages.find_where(outage => outage.street == street and outage.until is none)
    if open is some(at) {
      if protection.is_lit(street) { outages[at].until = second }
    } else if not protection.is_lit(street) {
      outages.push(Outage { street, from: second })
    }
  }
}
