import ../testing/parts { clip, locked, track_of }

fn dragged(part: Part, minutes: Int) -> Clip {
  var track = track_of([clip(140, 150), clip(100, 120), locked(50, 90)])
  drag(edit track, Grip { index: 1, part }, minutes)
  track.clips[1]
}

test "a drag stops at the neighbors, and leaves at least a minute" {
  expect [-99, -3, 99].map(minutes => dragged(:start, minutes))
    == [clip(90, 120), clip(97, 120), clip(119, 120)]
  expect [-99, 3, 99].map(minutes => dragged(:end, minutes))
    == [clip(100, 101), clip(100, 123), clip(100, 140)]
  expect [-99, 3, 99].map(minutes => dragged(:whole, minutes))
    == [clip(90, 110), clip(103, 123), clip(120, 140)]
}

test "a lone clip stays in the day" (part: Part, minutes: i16) {
  var track = track_of([clip(100, 120)])
  drag(edit track, Grip { index: 0, part }, minutes)
  expect (track.clips == [clip(100, 120)]) == (minutes == 0)
}

test "a clip is drawn in either direction, up to its neighbor" {
  var track = track_of([clip(100, 120)])
  expect draw(edit track, 130, 60) and draw(edit track, 1435, 1450)
  expect not draw(edit track, 105, 110)
    and not draw(edit track, 100, 110)
    and not draw(edit track, 5, 5)
  expect track.clips == [clip(100, 120), clip(120, 130), clip(1435, 1440)]
}

test "the pointer catches the clip that it's in, and even a short one can be moved" {
  track = track_of([clip(100, 120), clip(120, 123)])
  expect grip_at(track, 96.5, 3.0) is none
  expect [97.5, 110.0, 119.5].map(time => grip_at(track, time, 3.0)?.part)
    == [some(:start), some(:whole), some(:end)]
  expect grip_at(track, 119.5, 3.0)?.index == 0
  expect grip_at(track, 121.5, 3.0) == Grip { index: 1, part: :whole }
}
