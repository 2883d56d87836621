import ../testing/farms { with_shared_names, with_stray_stops }
import ../testing/parts { clip, date_of, locked, track_of }
import ./example { example_farm }

const middle = Point { east: 0, north: 0 }

test "each date has its own stops" {
  var moor = example_farm()
  first_date = moor.date
  moor.date = date_of("2027-02-11")
  expect moor.track(1).clips.is_empty()
  moor.set_track(1, track_of([clip(1, 2)]))
  moor.date = first_date
  expect moor.track(1).clips == [locked(530, 550)]
}

test "a new turbine doesn't get the stops or the name of another" {
  var moor = example_farm()
  moor.remove(:turbine(1))
  expect moor.add_turbine(middle) == :turbine(1)
  expect moor.stops.is_empty()
  expect moor.turbines.values().map(it => it.name) == ["T2", "T3", "T4", "T5"]
}

test "a difference in the stops is shown on its own date, and any other on the open one" {
  before = example_farm()
  var after = example_farm()
  after.date = date_of("2027-03-01")
  after.set_track(2, track_of([clip(1, 2)]))
  after.date = date_of("2027-04-01")
  expect after.date_that_differs(before) == date_of("2027-03-01")
  expect before.date_that_differs(after) == date_of("2027-03-01")
  expect after.date_that_differs(after) == date_of("2027-04-01")
  after.remove(:turbine(1))
  expect after.date_that_differs(before) == date_of("2027-04-01")
}

test "power follows the wind, up to the turbine's rating" {
  expect [4, 9, 12, 25].map(wind => Model.medium.power(wind)) == [80, 1240, 2000, 2000]
}

test "a farm reads back as it was saved" {
  expect json.try_decode<Farm>(json.encode(example_farm())) == example_farm()
}

test "an older farm loses the stops of a turbine that it lacks, and nothing else" {
  var opened = json.decode<Farm>(with_stray_stops)
  var expected = Farm(example_farm().location, date_of("2027-02-10"), turbines: [
    Turbine { ..example_farm().turbines[1], model: :small, run_down: 3 },
  ])
  expected.wind = 12
  expected.houses[1] = House { ..example_farm().houses[1], allowance: 25 }
  expected.set_track(1, track_of([clip(530, 550)]))
  expected.set_locked(1, 0, true)
  expect opened == expected
  expect opened.add_turbine(middle) == :turbine(2) and opened.track(2).clips.is_empty()
}

test "a farm of this version isn't read if it has stops for a turbine that it lacks" {
  saved = json.encode(example_farm())
  expect json.try_decode<Farm>(saved.replace(`[[1,{"clips"`, `[[4,{"clips"`)) is not none
  expect json.try_decode<Farm>(saved.replace(`[[1,{"clips"`, `[[5,{"clips"`)) is none
}

test "a turbine that isn't there can't be given stops" {
  var moor = example_farm()
  moor.set_track(5, track_of([clip(1, 2)]))
  expect moor == example_farm()
}

test "a track isn't stored if it drops, moves, unlocks or adds a locked stop" {
  var moor = example_farm()
  refused: List<List<Clip>> = [
    [],
    [locked(530, 551)],
    [clip(530, 550)],
    [locked(530, 550), locked(1, 2)],
  ]
  for clips in refused { expect not moor.set_track(1, track_of(clips)) }

  moor.change_track(1, (edit track) => track = Track())
  expect moor == example_farm()
  expect moor.set_track(1, track_of([clip(1, 2), locked(530, 550)]))
  expect moor.track(1).clips == [clip(1, 2), locked(530, 550)]
}

test "clearing leaves the locked stops, and the other dates" {
  var moor = example_farm()
  first_date = moor.date
  moor.date = date_of("2027-02-11")
  moor.set_track(2, track_of([clip(5, 9)]))
  moor.date = first_date
  before = copy moor
  moor.set_track(1, track_of([clip(1, 2), locked(530, 550)]))
  moor.set_track(2, track_of([clip(3, 4)]))
  moor.clear_unlocked()
  expect moor == before
}

test "any farm reads back as it was saved" (
  location: Location,
  wind: Wind,
  turbines: [Turbine],
  houses: Map<Int, House>,
  planned: [(Date, Size, Clip)],
) {
  var farm = Farm(location, date_of("2027-02-10"), turbines: turbines)
  farm.wind = wind
  farm.houses = houses
  for (date, which, stop) in planned {
    id = which % max(turbines.size, 1) + 1
    farm.date = date
    farm.change_track(id, (edit track) => _ = track.add(clip(stop.start, stop.end)))
    if stop.is_locked and farm.track(id).clips.size > 0 { farm.set_locked(id, 0, true) }
  }

  reopened = json.decode<Farm>(json.encode(farm))
  expect reopened == farm
  expect reopened.turbines.keys() == farm.turbines.keys()
    and reopened.houses.keys() == houses.keys()
}

fn turbine_names(farm: Farm) -> List<Text> { farm.turbines.values().map(it => "{it.name}") }

test "a turbine can't take another's name, in any capitals or with spaces round it" {
  var moor = example_farm()
  expect moor.change_turbine(1, (edit it) => it.name = "Sørfjell")
  before = copy moor
  for name in ["T3", " t3 ", "T3\u{a0}", "SØRFJELL"] {
    expect not moor.change_turbine(4, (edit it) => it.name = "{name}") and moor == before
  }

  for name in ["t4", "T 3", "Sorfjell", "Old Forge"] {
    expect moor.change_turbine(4, (edit it) => it.name = "{name}") and moor.turbines[4].name == name
  }
}

test "a new turbine passes over names that are taken in other capitals" {
  var moor = example_farm()
  expect moor.change_turbine(1, (edit it) => it.name = "t5")
  expect moor.change_turbine(2, (edit it) => it.name = " T6 ")
  _ = moor.add_turbine(middle)
  expect turbine_names(moor) == ["t5", " T6 ", "T3", "T4", "T7"]
}

test "an older farm's turbines are told apart, and nothing else changes" {
  opened = json.decode<Farm>(with_shared_names)
  expect turbine_names(opened) == ["T3", "T3 (3)", "T3 (2)", "t3 (4)"]

  // It's saved just as that page would save it.
  renamed = json.encode(opened).replace("T3 (3)", "T3").replace("t3 (4)", "t3")
  expect renamed == with_shared_names.replace("\n", "")
}

test "so are those of the first version" {
  first_version = with_shared_names.replace(`"stet_version":2,`, "")
  expect json.decode<Farm>(first_version) == json.decode<Farm>(with_shared_names)
}

test "a yearly allowance is saved, and a farm isn't read if one is out of range" {
  var moor = example_farm()
  moor.houses[5].yearly_hours = 8784
  saved = json.encode(moor)
  expect json.try_decode<Farm>(saved) == moor
  expect json.try_decode<Farm>(saved.replace("8784", each("8785", "-1", "1.5"))) is none
}

test "the example, a new house and an older farm have no yearly allowances" {
  var moor = example_farm()
  _ = moor.add_house(middle)
  for farm in [moor, json.decode<Farm>(with_shared_names), json.decode<Farm>(with_stray_stops)] {
    expect farm.houses.all((_, house) => house.yearly_hours is none)
  }
}
