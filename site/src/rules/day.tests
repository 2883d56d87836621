import ../testing/parts { clip, date_of, locked, track_of }
import ../testing/proposals { with_date_proposed }
import ./example { example_farm }

fn passes_on(date: Str) -> List<List<(Int, Int, Int)>> {
  var moor = example_farm()
  moor.date = date_of(date)
  homes_on_open_date(moor)
    .map(home => home.passes.map(pass => (Int(pass.rotor), pass.start, pass.end)))
}

// These were worked out apart from this code, with NOAA's solar equations and a ray in 3D.
test "the example's shadows cross each home when they should" {
  expect passes_on("2027-02-10") == [
    [(0, 509, 555)],
    [(1, 507, 557)],
    [(1, 894, 956), (3, 620, 634)],
    [(1, 940, 983)],
    [(2, 956, 986), (3, 941, 984)],
  ]
  expect passes_on("2027-12-21")
    == [[], [(0, 635, 680)], [(2, 748, 778), (3, 585, 638)], [(2, 826, 858), (3, 722, 776)], []]
  expect passes_on("2027-06-21").all(passes => passes.is_empty())
}

test "a proposal goes to the right turbines after one has been removed" {
  var moor = example_farm()
  moor.remove(:turbine(2))
  moor = with_date_proposed(moor)
  expect flicker.are_all_within(homes_on_open_date(moor), rotors_of(moor))
  expect moor.track(1).clips == [locked(530, 550)]
  expect moor.track(2).clips.is_empty() and not moor.track(4).clips.is_empty()
}

test "a proposal follows the turbines' ids, in whatever order they were added" {
  var moor = example_farm()
  first = copy moor.turbines[1]
  moor.remove(:turbine(1))
  expect moor.add_turbine(first.place) == :turbine(1) and moor.turbines.keys() == [2, 3, 4, 1]
  moor.houses[1].allowance = 0
  moor = with_date_proposed(moor)
  expect moor.track(1).clips == [clip(507, 555)]
}

test "a proposal changes nothing but the unlocked stops of its own date" {
  var moor = example_farm()
  moor.set_track(3, track_of([clip(100, 200)]))
  moor.date = date_of("2027-12-21")
  moor.set_track(4, track_of([clip(100, 200)]))
  before = copy moor
  moor = with_date_proposed(moor)
  expect not moor.track(4).is_off(150) and not moor.track(4).clips.is_empty()

  moor.clear_unlocked()
  moor.set_track(4, track_of([clip(100, 200)]))
  expect moor == before
}
