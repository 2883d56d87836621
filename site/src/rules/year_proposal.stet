// Proposes a year's stops. The search only makes a suggestion, and the code here decides.
import time { Date, Year }
import ./board { Cell }
import ./curfew
import ./day
import ./farm { Farm, have_same_stops_on, only_stops_differ }
import ./ledger { Ledger, keeps_year, yearly_energy }
import ./proposal
import ./stops { clips_on, keeps_locks }
import ./year { dates_in }

// The site, the turbines, the houses, the locked stops and the other years are all as they were.
pub spec fn only_unlocked_differ_in(before: Farm, after: Farm, year: Year) -> Bool {
  only_stops_differ(before, after)
    and keeps_locks(before.stops, after.stops)
    and every date: Date { date.year == year or have_same_stops_on(before, after, date) }
}

pub spec fn is_all_locked(farm: Farm, year: Year) -> Bool {
  every date: Date {
    date.year != year or every id, _ in farm.turbines {
      every clip in clips_on(farm.stops, date, id) { clip.is_locked }
    }
  }
}

pub fn has_unlocked(farm: Farm, year: Year) -> Bool {
  claim result == not is_all_locked(farm, year)

  dates_in(year).any(
    date => farm.turbines.any(
      (id, _) => farm.track_on(date, id).clips.any(clip => not clip.is_locked)
    )
  )
}

// Returns the farm with new unlocked stops for the year. `holds` has the search's suggestion for
// each date, and however bad that is, there's always an answer.
pub fn propose(farm: Farm, year: Year, holds: [List<Cell>]) -> Farm {
  claim keeps_year(result, year)
  claim only_unlocked_differ_in(farm, result, year)

  // Asking for a proposal never makes a year that already works more costly.
  claim if keeps_year(farm, year) { yearly_energy(result, year) <= yearly_energy(farm, year) }

  // No turbine is stopped for nothing, when the locked stops are enough.
  claim if keeps_year(locked_only(farm, year), year) { is_all_locked(result, year) }

  bare = locked_only(farm, year)
  if Ledger(bare, year).is_within() { return bare }

  var found = suggested(bare, year, holds), figures = Ledger(found, year)
  if not figures.is_within() {
    found = blanket(bare, year)
    figures = Ledger(found, year)
  }

  present = Ledger(farm, year)
  if present.is_within() and present.energy() <= figures.energy() { farm } else { found }
}

pub fn locked_only(farm: Farm, year: Year) -> Farm {
  claim only_unlocked_differ_in(farm, result, year) and is_all_locked(result, year)

  var changed = copy farm
  for date in dates_in(year) {
    day.store(edit changed, date, curfew.without_unlocked(day.rotors_on(changed, date)))
  }

  changed
}

fn suggested(farm: Farm, year: Year, holds: [List<Cell>]) -> Farm {
  claim only_unlocked_differ_in(farm, result, year)

  var changed = copy farm
  for index, date in dates_in(year) {
    day.store(edit changed, date, proposal.with_holds(day.rotors_on(changed, date), holds[index]))
  }

  changed
}

fn blanket(farm: Farm, year: Year) -> Farm {
  claim only_unlocked_differ_in(farm, result, year) and keeps_year(result, year)

  var changed = copy farm
  for date in dates_in(year) {
    day.store(
      edit changed,
      date,
      curfew.blanket(day.homes_on(changed, date), day.rotors_on(changed, date)),
    )
  }

  changed
}
