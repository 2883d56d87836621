import ../testing/parts { clip, locked, track_of }

test "a clip covers its first minute, and not the one that it ends at" {
  track = track_of([clip(10, 13)])
  expect [9, 10, 12, 13].map(minute => track.is_off(minute)) == [false, true, true, false]
}

test "clips may touch, but not overlap" {
  var track = track_of([clip(10, 20)])
  expect not track.add(clip(19, 25))
  expect track.add(clip(20, 25))
  expect not track.reshape(1, 19, 25)
  expect track.reshape(1, 22, 30)
  expect track.clips == [clip(10, 20), clip(22, 30)]
}

test "a locked clip can't be changed or removed until it's unlocked" {
  var track = track_of([locked(10, 20)])
  expect not track.reshape(0, 10, 21) and not track.remove(0)
  track.set_locked(0, false)
  expect track.remove(0) and track.clips.is_empty()
}

test "a saved track whose clips overlap isn't read" {
  apart = `{"clips":[{"start":1,"end":5},{"start":5,"end":9}]}`
  expect json.try_decode<Track>(apart) == track_of([clip(1, 5), clip(5, 9)])
  expect json.try_decode<Track>(apart.replace(`"start":5`, `"start":4`)) is none
}
