// Proposes the open date's stops. The search only makes a suggestion, and the code here decides.
import time { Year }
import ./board { Cell }
import ./curfew { only_unlocked_differ }
import ./day { are_rotors_of, has_shadows_of, lights_of }
import ./farm { Farm, House, only_open_stops_differ, only_stops_differ }
import ./farm_rules { energy_given_up, flicker_at, is_within_allowances }
import ./flicker {
  Home, Rotor, are_all_within, disturbed_minutes, keeps_allowances, lost_energy, price,
}
import ./ledger { yearly_excess, yearly_flicker }
import ./limits { keeps_limits, limit_at }
import ./stops { clips_on, keeps_locks }
import ./year { dates_in }

part proofs/day_proposal

// Whether these are the open date's homes, with each house's limit in place of its allowance.
spec fn are_limited_homes_of(farm: Farm, homes: [Home]) -> Bool {
  homes.size == farm.houses.size and every i, home in homes {
    home.allowance == limit_at(farm, farm.houses.value_at(i))
      and has_shadows_of(
        home,
        farm.houses.value_at(i),
        farm.turbines.values(),
        lights_of(farm, farm.date),
      )
  }
}

// The farm that stops are wanted for. Its homes' limits may take a whole year to work out, so the
// search and the decision share them.
pub type Request { pub readonly farm: Farm, pub readonly homes: List<Home> }
  claim are_limited_homes_of(@farm, @homes)

pub fn Request.new(farm: Farm) -> Request {
  claim identical(result.farm, farm)

  (homes, allowed) = (day.homes_of(farm), limits.on_open_date(farm))
  Request {
    farm,
    homes: List.filled_by(homes.size, i => Home { ..homes[i], allowance: allowed[i] }),
  }
}

// Returns the farm with new unlocked stops for its open date. `holds` is the search's suggestion,
// and however bad that is, there's always an answer.
pub fn propose(request: Request, holds: [Cell]) -> Farm {
  claim is_within_allowances(result, request.farm.date)
  claim keeps_limits(request.farm, result)
  claim keeps_locks(request.farm.stops, result.stops)
  claim only_open_stops_differ(request.farm, result)

  // No home goes over a yearly allowance that it was within, or further over one, in any year.
  claim every year: Year {
    every _, house in result.houses {
      yearly_excess(result, year, house) <= yearly_excess(request.farm, year, house)
    }
  }

  // If the stops already kept every limit, the new ones cost no more.
  claim if keeps_limits(request.farm, request.farm) {
    energy_given_up(result, result.date) <= energy_given_up(request.farm, result.date)
  }

  // No turbine is stopped for nothing, when the locked stops are enough.
  claim if keeps_allowances(request.homes, curfew.without_unlocked(day.rotors_of(request.farm))) {
    every id, _ in result.turbines {
      every clip in clips_on(result.stops, result.date, id) { clip.is_locked }
    }
  }

  Request { farm, homes } = request
  rotors = day.rotors_of(farm)
  proof limits_judged_alike(farm, farm, homes, rotors)
  proposed = with_new_stops(homes, rotors, holds)
  var changed = copy farm
  day.store(edit changed, farm.date, proposed)
  proof limits_judged_alike(farm, changed, homes, proposed)
  proof limits_keep_the_years(farm, changed)
  changed
}

// The same decision, for rotors and homes.
pub fn with_new_stops(homes: [Home], rotors: [Rotor], holds: [Cell]) -> List<Rotor> {
  claim keeps_allowances(homes, result)
  claim only_unlocked_differ(rotors, result)

  // Asking for a proposal never makes a plan that already works more costly.
  claim if keeps_allowances(homes, rotors) { result.sum(price) <= rotors.sum(price) }

  // No turbine is stopped for nothing, when the locked clips are enough.
  claim if keeps_allowances(homes, curfew.without_unlocked(rotors)) {
    every rotor in result {
      every clip in rotor.track.clips { clip.is_locked }
    }
  }

  locked_only = curfew.without_unlocked(rotors)
  if are_all_within(homes, locked_only) { return locked_only }

  suggested = curfew.with_holds(locked_only, holds)
  safe = if are_all_within(homes, suggested) { suggested } else { curfew.blanket(homes, rotors) }
  if are_all_within(homes, rotors) and lost_energy(rotors) <= lost_energy(safe) { return rotors }
  safe
}
