import ./example { example_farm }
import ./sun { date_of }
import ./track { clip, locked, track_of }

const middle = Point { east: 0, north: 0 }

test "each date has its own stops" {
  var moor = example_farm()
  first_date = moor.date
  moor.date = date_of("2027-02-11")
  expect moor.track(1).clips.is_empty()
  moor.set_track(1, track_of([clip(1, 2)]))
  moor.date = first_date
  expect moor.track(1).clips == [locked(530, 550)]
}

test "a new turbine doesn't get the stops or the name of another" {
  var moor = example_farm()
  moor.remove(:turbine(1))
  expect moor.add_turbine(middle) == :turbine(1)
  expect moor.stops.is_empty()
  expect moor.turbines.values().map(it => it.name) == ["T2", "T3", "T4", "T5"]
}

test "power follows the wind, up to the turbine's rating" {
  expect [4, 9, 12, 25].map(wind => Model.medium.power(wind)) == [80, 1240, 2000, 2000]
}

test "a farm reads back as it was saved" {
  expect json.try_decode<Farm>(json.encode(example_farm())) == example_farm()
}
