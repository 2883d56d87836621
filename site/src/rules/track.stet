// A turbine's track, which holds its stop clips for one day.
import json { Json }

pub const minutes_in_day = 1440
pub const longest_run_down = 10

// Minutes count from midnight. A stop may begin just before midnight, or under a midnight sun no
// rotor could be still for the day's first minutes.
pub const earliest_minute = -longest_run_down

pub type Minute = Int where earliest_minute <= it <= minutes_in_day

// The turbine is switched off as minute `start` begins, and on again as minute `end` begins.
pub data Clip { start: Minute, end: Minute, is_locked: Bool = false } where start < end
pub Clip is Json

pub fn Clip.covers(self, minute: Int) -> Bool { @start <= minute < @end }

pub fn Clip.minutes(self) -> Int { @end - @start }

fn are_apart(a: Clip, b: Clip) -> Bool { a.end <= b.start or b.end <= a.start }

// The clips are in no particular order, so a clip keeps its index while it's dragged.
pub type Track { pub readonly clips: List<Clip> }
  // Clips may touch, but they never overlap.
  // allow(slow-guard): clips last a minute or more, so a day has room for only so many.
  claim every later in 0..@clips.size {
    every earlier in 0..later { are_apart(@clips[earlier], @clips[later]) }
  }

pub Track is Json

pub fn Track.new() -> Track { Track { clips: [] } }

pub fn Track.is_off(self, minute: Int) -> Bool { @clips.any(clip => clip.covers(minute)) }

pub fn Track.locked_clips(self) -> List<Clip> { @clips.filter(clip => clip.is_locked) }

// Returns false if another clip is in the way.
pub fn Track.add(edit self, clip: Clip) -> ignorable Bool {
  claim result == every other in old @clips { are_apart(other, clip) }
  claim @clips == if result { old @clips + [clip] } else { old @clips }

  if not @clips.all(other => are_apart(other, clip)) { return false }
  @clips.push(clip)
  true
}

// Gives a clip new times. Returns false if it's locked, or if another clip is in the way.
pub fn Track.reshape(edit self, index: Size, start: Minute, end: Minute) -> ignorable Bool {
  require index < @clips.size and start < end
  claim result
    == (not (old @clips)[index].is_locked
      and every i, other in old @clips { i == index or other.end <= start or end <= other.start })
  claim @clips.size == old @clips.size
  claim if result { @clips[index] == Clip { start, end } } else { @clips == old @clips }
  claim every i, clip in old @clips {
    if clip.is_locked or i != index { @clips[i] == clip }
  }

  if @clips[index].is_locked { return false }
  reshaped = Clip { start, end }
  for i, other in @clips {
    if i != index and not are_apart(other, reshaped) { return false }
  }

  @clips[index] = reshaped
  true
}

// Returns false if the clip is locked.
pub fn Track.remove(edit self, index: Size) -> ignorable Bool {
  require index < @clips.size
  claim result == not (old @clips)[index].is_locked
  claim @clips
    == if result { (old @clips)[..index] + (old @clips)[index + 1..] } else { old @clips }

  if @clips[index].is_locked { return false }
  _ = @clips.remove(index)
  true
}

pub fn Track.set_locked(edit self, index: Size, is_locked: Bool) {
  require index < @clips.size
  claim @clips.size == old @clips.size
  claim every i, clip in old @clips {
    @clips[i] == if i == index { Clip { ..clip, is_locked } } else { clip }
  }

  @clips[index].is_locked = is_locked
}

// The same track, with only its locked clips.
pub fn Track.without_unlocked(self) -> Track {
  claim result.clips == @locked_clips()

  Track { clips: @locked_clips() }
}

// Makes sure that the turbine is off in this minute. Minutes that come in order grow one clip.
pub fn Track.switch_off(edit self, minute: Int) {
  require earliest_minute <= minute < minutes_in_day
  claim @locked_clips() == old @locked_clips()
  claim every other: Int {
    @is_off(other) == (other == minute or (old self).is_off(other))
  }

  if @is_off(minute) { return }
  if @clips.last() is some(last) and last.end == minute and not last.is_locked {
    @clips[@clips.size - 1].end = minute + 1
  } else {
    @clips.push(Clip { start: minute, end: minute + 1 })
  }
}
