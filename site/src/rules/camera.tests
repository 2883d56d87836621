test "a fitted plan shows every place" (places: [Point]) {
  camera = fit(places, 800.0, 400.0)
  for place in places {
    (x, y) = to_screen(camera, place)
    expect 55.0 <= x <= 745.0 and 55.0 <= y <= 345.0
  }
}

test "north is up, and east is to the right" {
  camera = Placement { x: 100.0, y: 100.0, scale: 0.5 }
  expect to_screen(camera, Point { east: 40, north: 60 }) == (120.0, 70.0)
  expect place_under(camera, 120.0, 70.0) == Point { east: 40, north: 60 }
  expect bar_meters(camera) == 200
}
