// Proposes a day's stops. The search only makes a suggestion, and the code here decides.
import ./board { Cell }
import ./curfew { only_unlocked_differ }
import ./flicker { Home, Rotor, are_all_within, disturbed_minutes, lost_energy, price }

pub spec fn keeps_allowances(homes: [Home], rotors: [Rotor]) -> Bool {
  every home in homes { disturbed_minutes(home, rotors) <= home.allowance }
}

// Returns the rotors with new unlocked clips. `holds` is the search's suggestion, and however bad
// that is, there's always an answer.
pub fn propose(homes: [Home], rotors: [Rotor], holds: [Cell]) -> List<Rotor> {
  claim keeps_allowances(homes, result)
  claim only_unlocked_differ(rotors, result)

  // Asking for a proposal never makes a plan that already works more costly.
  claim if keeps_allowances(homes, rotors) { result.sum(price) <= rotors.sum(price) }

  // No turbine is stopped for nothing, when the locked clips are enough.
  claim if keeps_allowances(homes, curfew.without_unlocked(rotors)) {
    every rotor in result {
      every clip in rotor.track.clips { clip.is_locked }
    }
  }

  locked_only = curfew.without_unlocked(rotors)
  if are_all_within(homes, locked_only) { return locked_only }

  suggested = with_holds(locked_only, holds)
  safe = if are_all_within(homes, suggested) { suggested } else { curfew.blanket(homes, rotors) }
  if are_all_within(homes, rotors) and lost_energy(rotors) <= lost_energy(safe) { return rotors }
  safe
}

// Adds the stops that hold these cells still.
pub fn with_holds(rotors: [Rotor], cells: [Cell]) -> List<Rotor> {
  claim only_unlocked_differ(rotors, result)

  var stopped: List<Rotor> = rotors
  for cell in cells {
    curfew.hold_still(edit stopped, cell.rotor, cell.minute, cell.minute + 1)
  }

  stopped
}
