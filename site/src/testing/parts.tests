// Short ways for a test to write the parts of a farm.
import time { Date }
import ../rules/flicker { Allowance, Home, Kilowatts, Pass, Rotor, RunDown }
import ../rules/track { Clip, Minute, Track }

pub fn date_of(text: Str) -> Date { Date.parse(text) else panic("not a date") }

pub fn clip(start: Minute, end: Minute) -> Clip { Clip { start, end } }

pub fn locked(start: Minute, end: Minute) -> Clip { Clip { start, end, is_locked: true } }

pub fn track_of(clips: [Clip]) -> Track {
  var track = Track()
  for clip in clips { track.add(clip) }
  track
}

pub fn rotor(clips: [Clip], power: Kilowatts = 600, run_down: RunDown = 2) -> Rotor {
  Rotor { power, run_down, track: track_of(clips) }
}

// Each pass is a rotor's index, a start and an end.
pub fn home(allowance: Allowance, passes: [(Size, Int, Int)]) -> Home {
  Home { allowance, passes: passes.map(((rotor, start, end)) => Pass { rotor, start, end }) }
}
