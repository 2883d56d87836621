// How much flicker reaches each home on one day, and what the stops cost. There's no geometry
// here: the shadows have already been reduced to the minutes in which they cross a home.
import ./track { Clip, Track, earliest_minute, longest_run_down, minutes_in_day }

part proofs/flicker

// The minutes that a rotor takes to stop once it's switched off.
pub type RunDown = Int where 0 <= it <= longest_run_down, "Enter whole minutes, from 0 to 10."
pub type Kilowatts = Int where 1 <= it <= 100_000
pub type Allowance = Int where 0 <= it <= minutes_in_day, "Enter whole minutes, from 0 to 1440."

// `power` is what the turbine would make in the day's wind.
pub data Rotor { power: Kilowatts, run_down: RunDown, track: Track }

// One turbine's shadow lies on a home from minute `start` up to minute `end`.
pub data Pass { rotor: Size, start: Int, end: Int } where 0 <= start < end <= minutes_in_day

pub data Home { allowance: Allowance, passes: List<Pass> }

pub type Motion = turning | slowing | still

// A slowing rotor still flickers, so it only counts as still once it has been off for the whole of
// its run-down. That may take in several clips that touch.
pub fn Rotor.is_still(self, minute: Int) -> Bool {
  claim result == not is_moving(self, minute)

  for earlier in minute - @run_down..=minute {
    if not @track.is_off(earlier) { return false }
  }

  true
}

pub fn Rotor.motion(self, minute: Int) -> Motion {
  claim (result == :turning) == is_on(self, minute)

  // The plan never shows a rotor as stopped while it can still flicker.
  claim (result == :still) == not is_moving(self, minute)

  if not @track.is_off(minute) { return :turning }
  if @is_still(minute) { :still } else { :slowing }
}

// In kilowatt-minutes. A turbine makes nothing from the moment that it's switched off.
pub spec fn price(rotor: Rotor) -> Int {
  rotor.power * rotor.track.clips.sum(clip => clip.end - clip.start)
}

pub spec fn minutes_off(rotor: Rotor) -> Int {
  range_list(earliest_minute, minutes_in_day).count(minute => not is_on(rotor, minute))
}

pub fn Rotor.lost_energy(self) -> Int {
  claim result == price(self)

  // No minute is paid for twice, and none is free.
  claim result == @power * minutes_off(self)

  proof lengths_are_minutes_off(self)
  @power * @track.clips.sum(clip => clip.minutes())
}

pub fn lost_energy(rotors: [Rotor]) -> Int {
  claim result == rotors.sum(price)

  var total = 0
  for rotor in rotors { total += rotor.lost_energy() }
  total
}

pub fn Pass.covers(self, minute: Int) -> Bool { @start <= minute < @end }

pub fn Home.is_shaded(self, minute: Int) -> Bool {
  claim result == is_in_shadow(self, minute)

  @passes.any(pass => pass.covers(minute))
}

pub fn Home.flickers(self, rotors: [Rotor], minute: Int) -> Bool {
  claim result == is_disturbed(self, rotors, minute)

  @passes.any(pass => pass.covers(minute) and not rotors[pass.rotor].is_still(minute))
}

// The next five functions are the brief's rules, written out with no help from the code above.
pub spec fn is_on(rotor: Rotor, minute: Int) -> Bool {
  every clip in rotor.track.clips { minute < clip.start or clip.end <= minute }
}

// A rotor is moving if it was switched on at any time during its last run-down.
pub spec fn is_moving(rotor: Rotor, minute: Int) -> Bool {
  any earlier in minute - rotor.run_down..=minute { is_on(rotor, earlier) }
}

pub spec fn is_in_shadow(home: Home, minute: Int) -> Bool {
  any pass in home.passes { pass.start <= minute < pass.end }
}

pub spec fn is_disturbed(home: Home, rotors: [Rotor], minute: Int) -> Bool {
  any pass in home.passes {
    pass.start <= minute < pass.end
      and pass.rotor < rotors.size
      and is_moving(rotors[pass.rotor], minute)
  }
}

pub spec fn disturbed_minutes(home: Home, rotors: [Rotor]) -> Int {
  range_list(0, minutes_in_day).count(minute => is_disturbed(home, rotors, minute))
}

// Each minute counts once, however many turbines shade the home in it.
pub fn Home.flicker_minutes(self, rotors: [Rotor]) -> Int {
  claim result == disturbed_minutes(self, rotors)

  var total = 0
  for minute in 0..minutes_in_day {
    if @flickers(rotors, minute) { total += 1 }
  }

  total
}

// The flicker that the home would get if no turbine ever stopped.
pub fn Home.shaded_minutes(self) -> Int {
  claim result == range_list(0, minutes_in_day).count(minute => is_in_shadow(self, minute))

  var total = 0
  for minute in 0..minutes_in_day {
    if @is_shaded(minute) { total += 1 }
  }

  total
}

// A home's bar has its flicker inside its shaded minutes, and the two agree if nothing stops.
pub proof fn stops_only_take_flicker_away(home: Home, rotors: [Rotor]) {
  require every pass in home.passes { pass.rotor < rotors.size }
  claim disturbed_minutes(home, rotors) <= home.shaded_minutes()
  claim if every rotor in rotors { rotor.track.clips.is_empty() } {
    disturbed_minutes(home, rotors) == home.shaded_minutes()
  }
}

pub spec fn keeps_allowances(homes: [Home], rotors: [Rotor]) -> Bool {
  every home in homes { disturbed_minutes(home, rotors) <= home.allowance }
}

pub fn are_all_within(homes: [Home], rotors: [Rotor]) -> Bool {
  claim result == every home in homes { disturbed_minutes(home, rotors) <= home.allowance }

  homes.all(home => home.flicker_minutes(rotors) <= home.allowance)
}

// Whether a home would get flicker in this minute if one clip of one rotor weren't there.
pub spec fn is_disturbed_without(
  home: Home,
  rotors: [Rotor],
  rotor: Size,
  clip: Size,
  minute: Int,
) -> Bool {
  any pass in home.passes {
    pass.start <= minute < pass.end
      and pass.rotor < rotors.size
      and any earlier in minute - rotors[pass.rotor].run_down..=minute {
        every index, stop in rotors[pass.rotor].track.clips {
          (pass.rotor == rotor and index == clip) or earlier < stop.start or stop.end <= earlier
        }
      }
  }
}

// For each home, the minutes of flicker that would come back if this one clip were removed.
pub fn spared_by(homes: [Home], rotors: [Rotor], rotor: Size, clip: Size) -> List<Int> {
  claim result.size == homes.size
  claim every i, home in homes {
    result[i] == range_list(0, minutes_in_day).count(
      minute => is_disturbed_without(home, rotors, rotor, clip, minute)
        and not is_disturbed(home, rotors, minute)
    )
  }

  // A stop gets no credit for a home that its own turbine never shades.
  claim every i, home in homes {
    if every pass in home.passes { pass.rotor != rotor } { result[i] == 0 }
  }

  var without: List<Rotor> = rotors
  without[rotor].track.set_locked(clip, false)
  without[rotor].track.remove(clip)
  prove every home in homes {
    disturbed_minutes(home, without) - disturbed_minutes(home, rotors)
      == range_list(0, minutes_in_day).count(
        minute => is_disturbed_without(home, rotors, rotor, clip, minute)
          and not is_disturbed(home, rotors, minute)
      )
  } by {
    prove every minute in 0..minutes_in_day {
      is_disturbed(home, without, minute) == is_disturbed_without(home, rotors, rotor, clip, minute)
    }

    counts_add_up(
      0,
      minutes_in_day,
      minute => is_disturbed(home, without, minute),
      minute => is_disturbed(home, rotors, minute),
      minute => is_disturbed_without(home, rotors, rotor, clip, minute)
        and not is_disturbed(home, rotors, minute),
    )
  }

  homes.map(home => home.flicker_minutes(without) - home.flicker_minutes(rotors))
}
