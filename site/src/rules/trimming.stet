// What a drag along a track does. A clip goes as far as it can, and stops at its neighbor.
import ./track { Clip, Track, earliest_minute, minutes_in_day }

pub type Part = start | end | whole

// A part of the clip at some index.
pub data Grip { index: Size, part: Part }

// What's under a pointer at this time. An edge can be caught from `slack` minutes away, but the
// middle third of a clip always moves it.
pub fn grip_at(track: Track, time: F64, slack: F64) -> Grip? {
  nearest = try track.clips.min_by(clip => distance(clip, time))
  if distance(nearest, time) > slack { return none }
  inside = min(slack, F64(nearest.minutes()) / 3.0)
  part: Part = if time < F64(nearest.start) + inside {
    :start
  } else if time > F64(nearest.end) - inside {
    :end
  } else {
    :whole
  }

  Grip { index: try track.clips.find(nearest), part }
}

// It's negative inside the clip.
fn distance(clip: Clip, time: F64) -> F64 { max(F64(clip.start) - time, time - F64(clip.end)) }

// How far something that lies from `start` to `end` could spread before it met another clip.
fn room_around(track: Track, start: Int, end: Int) -> (Int, Int) {
  before = track.clips.map(clip => Int(clip.end)).filter(edge => edge <= start)
  after = track.clips.map(clip => Int(clip.start)).filter(edge => edge >= end)
  (before.max() else earliest_minute, after.min() else minutes_in_day)
}

// Moves a part of a clip by some minutes. The clip stays at least a minute long.
pub fn drag(edit track: Track, grip: Grip, minutes: Int) {
  claim track.locked_clips() == old track.locked_clips()
  claim track.clips.size == old track.clips.size
  claim every i, clip in old track.clips {
    if clip.is_locked or i != grip.index { track.clips[i] == clip }
  }

  // An unlocked clip goes just where it's dragged, if nothing is in the way.
  spec held = (old track.clips)[grip.index]
  spec new_start = if grip.part == :end { held.start } else { held.start + minutes }
  spec new_end = if grip.part == :start { held.end } else { held.end + minutes }
  claim if not held.is_locked
      and earliest_minute <= new_start < new_end <= minutes_in_day
      and every i, other in old track.clips {
        i == grip.index
          or other.end <= min(held.start, new_start)
          or max(held.end, new_end) <= other.start
      } {
    track.clips[grip.index].start == new_start and track.clips[grip.index].end == new_end
  }

  Clip { start, end, .. } = track.clips[grip.index]
  (low, high) = room_around(track, start, end)
  match grip.part {
    :start => track.reshape(grip.index, (start + minutes).clamp(low, end - 1), end)
    :end => track.reshape(grip.index, start, (end + minutes).clamp(start + 1, high))
    :whole => {
      shift = minutes.clamp(low - start, high - end)
      track.reshape(grip.index, start + shift, end + shift)
    }
  }
}

// Adds a clip that reaches from `anchor` toward `to`, which may be earlier. Returns false if
// there's no room.
pub fn draw(edit track: Track, anchor: Int, to: Int) -> ignorable Bool {
  claim if result {
    track.clips.last() is some(drawn)
      and track.clips == old track.clips + [drawn]
      and not drawn.is_locked
      and min(anchor, to) <= drawn.start
      and drawn.end <= max(anchor, to)
  } else {
    track.clips == old track.clips
  }

  // All of it is drawn, if nothing is in the way.
  claim if earliest_minute <= min(anchor, to) < max(anchor, to) <= minutes_in_day
      and every other in old track.clips {
        other.end <= min(anchor, to) or max(anchor, to) <= other.start
      } {
    result
      and track.clips.last() is some(drawn)
      and drawn.start == min(anchor, to)
      and drawn.end == max(anchor, to)
  }

  (low, high) = room_around(track, anchor, anchor)
  (start, end) = (max(min(anchor, to), low), min(max(anchor, to), high))
  start < end and track.add(Clip { start, end })
}
