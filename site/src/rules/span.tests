import ../testing/parts { clip }

fn suns_up(from: Int, to: Int) -> List<Sun> {
  List.filled_by(1440, minute => Sun {
    azimuth: 0.0,
    elevation: if from <= minute < to { 5.0 } else { -5.0 },
  })
}

test "the day is its daylight, some twilight, and every clip" {
  expect of_day(suns_up(480, 1000), []) == Span { start: 460, end: 1020 }
  expect of_day(suns_up(480, 1000), [clip(-5, 9), clip(1100, 1200)])
    == Span { start: -5, end: 1200 }
  expect of_day(suns_up(0, 0), []) == Span { start: 0, end: 1440 }
}

test "a part stays inside the day" {
  whole = Span { start: 460, end: 1020 }
  expect whole.part(1000, 100) == Span { start: 920, end: 1020 }
  expect whole.part(0, 5) == Span { start: 460, end: 490 }
  expect whole.part(500, 5000) == whole
}

test "ticks fall on round times" {
  expect Span { start: 460, end: 720 }.ticks(6) == [480, 540, 600, 660]
  expect Span { start: 502, end: 532 }.ticks(6) == [505, 510, 515, 520, 525, 530]
}
