// The stretches of the day that the timeline colors, each as a start and an end.
import ./flicker { Home, Rotor, is_disturbed, is_in_shadow, is_moving, is_on }
import ./shadow { is_in_runs, runs }
import ./track { minutes_in_day }

pub fn flickering(home: Home, rotors: [Rotor]) -> List<(Int, Int)> {
  claim every minute in 0..minutes_in_day {
    is_in_runs(result, minute) == is_disturbed(home, rotors, minute)
  }

  runs(minutes_in_day, minute => home.flickers(rotors, minute))
}

// When a home is in shadow, but every rotor that casts it is still.
pub fn spared(home: Home, rotors: [Rotor]) -> List<(Int, Int)> {
  claim every minute in 0..minutes_in_day {
    is_in_runs(result, minute)
      == (is_in_shadow(home, minute) and not is_disturbed(home, rotors, minute))
  }

  runs(minutes_in_day, minute => home.is_shaded(minute) and not home.flickers(rotors, minute))
}

pub fn slowing(rotor: Rotor) -> List<(Int, Int)> {
  claim every minute in 0..minutes_in_day {
    is_in_runs(result, minute) == (is_moving(rotor, minute) and not is_on(rotor, minute))
  }

  runs(minutes_in_day, minute => rotor.motion(minute) == :slowing)
}

// When one rotor's shadow is on any home.
pub fn on_homes(homes: [Home], rotor: Size) -> List<(Int, Int)> {
  claim every minute in 0..minutes_in_day {
    is_in_runs(result, minute) == any home in homes {
      any pass in home.passes { pass.rotor == rotor and pass.start <= minute < pass.end }
    }
  }

  passes = homes.flat_map(home => home.passes.filter(pass => pass.rotor == rotor))
  runs(minutes_in_day, minute => passes.any(pass => pass.covers(minute)))
}
