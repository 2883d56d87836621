import ../testing/parts { clip, home, locked, rotor }

test "a blanket curfew begins each stop early enough, and joins those that overlap" {
  homes = [home(30, [(0, 510, 530), (1, 900, 905)]), home(30, [(0, 500, 515)])]
  stopped = blanket(homes, [rotor([clip(1, 9)]), rotor([], run_down: 4)])
  expect stopped[0].track.clips == [clip(498, 530)]
  expect stopped[1].track.clips == [clip(896, 905)]
}

test "it works round a locked clip" {
  stopped = blanket([home(0, [(0, 500, 520)])], [rotor([locked(505, 510)])])
  expect stopped[0].track.clips == [locked(505, 510), clip(498, 505), clip(510, 520)]
}

test "under a midnight sun, it begins on the evening before" {
  stopped = blanket([home(0, [(0, 0, 5)])], [rotor([], run_down: 10)])
  expect stopped[0].track.clips == [clip(-10, 5)]
}
