// Proposes a year's stops. The search only makes a suggestion, and the code here decides.
import time { Date, Year }
import ./board { Cell }
import ./curfew
import ./day
import ./farm { Farm, House, have_same_stops_on, only_stops_differ }
import ./farm_rules { flicker_at }
import ./ledger { Ledger, keeps_year, yearly_energy, yearly_excess, yearly_flicker }
import ./outages { is_planned_minute_in, minutes_planned_in }
import ./stops { clips_on, keeps_locks }
import ./year { dates_in }

part proofs/year_proposal

// The site, the turbines, the houses, the locked stops and the other years are all as they were.
pub spec fn only_unlocked_differ_in(before: Farm, after: Farm, year: Year) -> Bool {
  only_stops_differ(before, after)
    and keeps_locks(before.stops, after.stops)
    and every date: Date { date.year == year or have_same_stops_on(before, after, date) }
}

pub spec fn is_all_locked_on(farm: Farm, date: Date) -> Bool {
  every id, _ in farm.turbines {
    every clip in clips_on(farm.stops, date, id) { clip.is_locked }
  }
}

pub spec fn is_all_locked(farm: Farm, year: Year) -> Bool {
  every date: Date { date.year != year or is_all_locked_on(farm, date) }
}

pub fn has_unlocked(farm: Farm, year: Year) -> Bool {
  claim result == not is_all_locked(farm, year)

  dates_in(year).any(
    date => farm.turbines.any(
      (id, _) => farm.track_on(date, id).clips.any(clip => not clip.is_locked)
    )
  )
}

// Returns the farm with new unlocked stops for the year. `holds` has the search's suggestion for
// each date, and however bad that is, there's always an answer.
pub fn propose(farm: Farm, year: Year, holds: [List<Cell>]) -> Farm {
  claim keeps_year(result, year)
  claim only_unlocked_differ_in(farm, result, year)

  // No home goes over a yearly allowance that it was within, or further over one, in any year.
  claim every other: Year {
    every _, house in farm.houses {
      yearly_excess(result, other, house) <= yearly_excess(farm, other, house)
    }
  } by {
    if other != year { other_years_stay(farm, result, year, other, house) }
  }

  // Asking for a proposal never makes a year that already works more costly.
  claim if keeps_year(farm, year) { yearly_energy(result, year) <= yearly_energy(farm, year) }

  // No turbine is stopped for nothing, when the locked stops are enough.
  claim if keeps_year(locked_only(farm, year), year) { is_all_locked(result, year) }

  bare = locked_only(farm, year)
  proof fewer_stops_cost_less(farm, bare, year)
  if judge(bare, year).is_within { return bare }

  var found = suggested(bare, year, holds), verdict = judge(found, year)
  if not verdict.is_within {
    found = blanket(bare, year)
    verdict = judge(found, year)
  }

  present = judge(farm, year)
  if present.is_within and present.energy <= verdict.energy { farm } else { found }
}

data Verdict { is_within: Bool, energy: Int }

fn judge(farm: Farm, year: Year) -> Verdict {
  claim result.is_within == keeps_year(farm, year) and result.energy == yearly_energy(farm, year)

  figures = Ledger(farm, year)
  proof ledger.sums_up_the_year(farm, figures)
  Verdict { is_within: figures.is_within(), energy: figures.energy() }
}

pub fn locked_only(farm: Farm, year: Year) -> Farm {
  claim only_unlocked_differ_in(farm, result, year) and is_all_locked(result, year)

  var changed = copy farm
  dates = dates_in(year)
  for done, date in dates {
    invariant every cleared in dates[..done] { is_all_locked_on(changed, cleared) }

    day.store(edit changed, date, curfew.without_unlocked(day.rotors_on(changed, date)))
  }

  changed
}

fn suggested(farm: Farm, year: Year, holds: [List<Cell>]) -> Farm {
  claim only_unlocked_differ_in(farm, result, year)

  var changed = copy farm
  for index, date in dates_in(year) {
    day.store(edit changed, date, curfew.with_holds(day.rotors_on(changed, date), holds[index]))
  }

  changed
}

fn blanket(farm: Farm, year: Year) -> Farm {
  claim only_unlocked_differ_in(farm, result, year) and keeps_year(result, year)

  var changed = copy farm
  dates = dates_in(year)
  for date in dates {
    invariant only_unlocked_differ_in(farm, changed, year)

    stop_for_every_shadow(edit changed, date)
  }

  proof no_flicker_keeps_the_year(changed, year)
  changed
}

fn stop_for_every_shadow(edit farm: Farm, date: Date) {
  claim only_unlocked_differ_in(old farm, farm, date.year) and has_no_flicker(farm, date)
  claim every other: Date {
    if has_no_flicker(old farm, other) { has_no_flicker(farm, other) }
  }

  homes = day.homes_on(farm, date)
  stopped = curfew.blanket(homes, day.rotors_on(farm, date))
  day.store(edit farm, date, stopped)
  proof day.judged_alike(farm, date, homes, stopped)
  prove every other: Date {
    every _, house in farm.houses {
      other == date or flicker_at(farm, other, house) == flicker_at(old farm, other, house)
    }
  } by {
    if other != date { farm_rules.same_flicker(old farm, farm, other, house) }
  }
}
