// Lemmas about counting minutes.
part of flicker

// If each minute that passes `whole` passes just one of the other two tests, their counts add up.
proof fn counts_add_up(
  from: Int,
  to: Int,
  whole: fn(Int) -> Bool,
  one: fn(Int) -> Bool,
  other: fn(Int) -> Bool,
) {
  require every minute in from..to { Int(whole(minute)) == Int(one(minute)) + Int(other(minute)) }
  claim range_list(from, to).count(whole)
    == range_list(from, to).count(one) + range_list(from, to).count(other)
  decreases max(to - from, 0)

  if from < to { counts_add_up(from, to - 1, whole, one, other) }
}

proof fn clip_has_its_length(clip: Clip, to: Int) {
  claim range_list(earliest_minute, to).count(minute => clip.start <= minute < clip.end)
    == max(min(to, clip.end) - clip.start, 0)
  decreases max(to - earliest_minute, 0)

  if earliest_minute < to { clip_has_its_length(clip, to - 1) }
}

spec fn is_in_any(clips: [Clip], minute: Int) -> Bool {
  any clip in clips { clip.start <= minute < clip.end }
}

// Since a track's clips never overlap, the lengths of its first few add up to the minutes in them.
proof fn lengths_add_up(track: Track, count: Int) {
  require 0 <= count <= track.clips.size
  claim track.clips[..count].sum(clip => clip.end - clip.start)
    == range_list(earliest_minute, minutes_in_day)
      .count(minute => is_in_any(track.clips[..count], minute))

  if count > 0 {
    lengths_add_up(track, count - 1)
    clip_has_its_length(track.clips[count - 1], minutes_in_day)
  }
}

proof fn lengths_are_minutes_off(rotor: Rotor) {
  claim rotor.track.clips.sum(clip => clip.end - clip.start) == minutes_off(rotor)

  lengths_add_up(rotor.track, rotor.track.clips.size)
}
