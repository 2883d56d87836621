// The ways in which both proposals change a date's unlocked stops. None touches a locked one.
import ./board { Cell }
import ./flicker { Home, Rotor, disturbed_minutes, is_moving, price }
import ./track { minutes_in_day }

// The turbines and their settings are the same, and so are their locked clips.
pub spec fn only_unlocked_differ(before: [Rotor], after: [Rotor]) -> Bool {
  after.size == before.size and every i, rotor in before {
    after[i].power == rotor.power
      and after[i].run_down == rotor.run_down
      and after[i].track.clips.filter(clip => clip.is_locked)
        == rotor.track.clips.filter(clip => clip.is_locked)
  }
}

pub fn without_unlocked(rotors: [Rotor]) -> List<Rotor> {
  claim only_unlocked_differ(rotors, result)
  claim every rotor in result {
    every clip in rotor.track.clips { clip.is_locked }
  }

  claim result.sum(price) <= rotors.sum(price)

  rotors.map(with_locked_only)
}

fn with_locked_only(rotor: Rotor) -> Rotor {
  claim price(result) <= price(rotor)

  Rotor { ..rotor, track: rotor.track.without_unlocked() }
}

// Has a rotor standing still from `start` up to `end`, by switching it off early enough.
pub fn hold_still(edit rotors: List<Rotor>, index: Size, start: Int, end: Int) {
  require index < rotors.size and 0 <= start < end <= minutes_in_day
  claim only_unlocked_differ(old rotors, rotors)
  claim every minute in start..end { not is_moving(rotors[index], minute) }
  claim every i, rotor in old rotors {
    every minute: Int {
      if is_moving(rotors[i], minute) { is_moving(rotor, minute) }
    }
  }

  for minute in start - rotors[index].run_down..end { rotors[index].track.switch_off(minute) }
}

// Adds the stops that hold these cells still.
pub fn with_holds(rotors: [Rotor], cells: [Cell]) -> List<Rotor> {
  claim only_unlocked_differ(rotors, result)

  var stopped: List<Rotor> = rotors
  for cell in cells {
    hold_still(edit stopped, cell.rotor, cell.minute, cell.minute + 1)
  }

  stopped
}

// This stops a turbine whenever its shadow is on any home. It's wasteful but always safe, so it's
// both what a proposal is measured against and what it can fall back on.
pub fn blanket(homes: [Home], rotors: [Rotor]) -> List<Rotor> {
  claim only_unlocked_differ(rotors, result)
  claim every home in homes { disturbed_minutes(home, result) == 0 }

  // Taking the passes in order joins the stops that overlap into one clip.
  passes = homes.flat_map(home => home.passes).sorted_by(pass => pass.start)
  var stopped = without_unlocked(rotors)
  for done, pass in passes {
    invariant every held in passes[..done] {
      held.rotor < stopped.size
        and every minute in held.start..held.end { not is_moving(stopped[held.rotor], minute) }
    }

    hold_still(edit stopped, pass.rotor, pass.start, pass.end)
  }

  stopped
}
