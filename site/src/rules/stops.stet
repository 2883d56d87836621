// Every date's tracks. A farm keeps these, and decides which changes are allowed.
import time { Date }
import ./track { Clip, Track }

// By date, and then by the turbine's id.
pub type Stops = Map<Date, Map<Int, Track>>

pub spec fn clips_on(stops: Stops, date: Date, turbine: Int) -> [Clip] {
  tracks = stops.get(date) else return []
  track = tracks.get(turbine) else return []
  track.clips
}

// No locked stop has been added, changed or lost, on any date.
pub spec fn keeps_locks(before: Stops, after: Stops) -> Bool {
  every date: Date {
    every id: Int {
      clips_on(after, date, id).filter(clip => clip.is_locked)
        == clips_on(before, date, id).filter(clip => clip.is_locked)
    }
  }
}

pub fn put_track(edit stops: Stops, date: Date, turbine: Int, take track: Track) {
  claim every other: Date {
    every id: Int {
      clips_on(stops, other, id)
        == if other == date and id == turbine {
          (old track).clips
        } else {
          clips_on(old stops, other, id)
        }
    }
  }

  stops.get_or_insert(date, Map())[turbine] = track
}

// Keeps only these turbines' tracks, and none that's empty. A farm whose stops have all been
// removed is then equal to one that never had any.
pub fn tidy(edit stops: Stops, turbines: [Int]) {
  claim every date: Date {
    every id: Int {
      clips_on(stops, date, id) == if turbines.has(id) { clips_on(old stops, date, id) } else { [] }
    }
  }

  claim every _, tracks in stops {
    every id, _ in tracks { turbines.has(id) }
  }

  for _, edit tracks in stops {
    tracks.retain((id, track) => turbines.has(id) and not track.clips.is_empty())
  }

  stops.retain((_, tracks) => not tracks.is_empty())
}
