const mast = Tower { place: Point { east: 100, north: -50 }, hub_height: 100.0, blade_length: 50.0 }

// The house's place is given from the foot of the mast.
fn is_shaded(east: Int, north: Int, azimuth: F64, elevation: F64) -> Bool {
  house = Point { east: east + 100, north: north - 50 }
  mast.crossings(house, [light_of(Sun { azimuth, elevation })]) == [(0, 1)]
}

test "at 45 degrees, the shadow is a circle as far away as the hub is high" {
  expect [44, 46, 154, 156].map(north => is_shaded(0, north, 180.0, 45.0))
    == [false, true, true, false]
  expect [-56, -54, 54, 56].map(east => is_shaded(east, 100, 180.0, 45.0))
    == [false, true, true, false]
  expect not is_shaded(45, 145, 180.0, 45.0)
}

test "the shadow points away from the sun" {
  expect is_shaded(-100, 0, 90.0, 45.0) and not is_shaded(100, 0, 90.0, 45.0)
  expect is_shaded(400, 400, 225.0, 10.0) and not is_shaded(-400, 400, 225.0, 10.0)
}

test "there's no flicker beyond ten rotor diameters, or from a sun below three degrees" {
  expect is_shaded(0, 1000, 180.0, 5.0) and not is_shaded(0, 1001, 180.0, 5.0)
  expect is_shaded(0, 990, 180.0, 3.0) and not is_shaded(0, 990, 180.0, 2.9)
}

test "runs are the stretches that pass" {
  expect runs(8, n => n is 0 | 1 | 4 | 7) == [(0, 2), (4, 5), (7, 8)]
  expect runs(8, _ => false).is_empty()
}
