import ../testing/parts { date_of }

test "it agrees with the worked example of NREL's Solar Position Algorithm" {
  golden = Location { latitude: 39.742476, longitude: -105.1786, clock_offset: -7.0 }
  sun = at(golden, date_of("2003-10-17"), 12 * 60 + 30)
  expect sun.azimuth.is_near(194.340, 0.02) and sun.elevation.is_near(90.0 - 50.112, 0.02)
}

test "London's longest day runs from 04:43 to 21:21, summer time" {
  london = Location { latitude: 51.507, longitude: -0.128, clock_offset: 1.0 }
  expect daylight(path(london, date_of("2027-06-21"))) == (4 * 60 + 43, 21 * 60 + 21)
}

test "south of the tropics, the sun passes to the north" {
  sydney = Location { latitude: -33.87, longitude: 151.21, clock_offset: 10.0 }
  suns = path(sydney, date_of("2027-06-21"))
  expect 30.0 < suns[9 * 60].azimuth < 60.0 and 300.0 < suns[15 * 60].azimuth < 330.0
  expect suns[11 * 60 + 56].elevation.is_near(90.0 - 33.87 - 23.44, 0.05)
}

test "the Arctic has a polar night and a midnight sun" {
  svalbard = Location { latitude: 78.2, longitude: 15.6, clock_offset: 1.0 }
  expect daylight(path(svalbard, date_of("2027-12-21"))) is none
  expect daylight(path(svalbard, date_of("2027-06-21"))) == (0, 1439)
}

test "the sun is somewhere, at any place and on any date" (
  location: Location,
  date: Date,
  hour: u8,
) {
  sun = at(location, date, Int(hour) % 24 * 60)
  expect 0.0 <= sun.azimuth <= 360.0 and -90.0 <= sun.elevation <= 90.0
}
