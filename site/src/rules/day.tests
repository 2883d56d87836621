import ../testing/parts { date_of }
import ./example { example_farm }

fn passes_on(date: Str) -> List<List<(Int, Int, Int)>> {
  var moor = example_farm()
  moor.date = date_of(date)
  homes_of(moor).map(home => home.passes.map(pass => (Int(pass.rotor), pass.start, pass.end)))
}

// These were worked out apart from this code, with NOAA's solar equations and a ray in 3D.
test "the example's shadows cross each home when they should" {
  expect passes_on("2027-02-10") == [
    [(0, 509, 555)],
    [(1, 507, 557)],
    [(1, 894, 956), (3, 620, 634)],
    [(1, 940, 983)],
    [(2, 956, 986), (3, 941, 984)],
  ]
  expect passes_on("2027-12-21")
    == [[], [(0, 635, 680)], [(2, 748, 778), (3, 585, 638)], [(2, 826, 858), (3, 722, 776)], []]
  expect passes_on("2027-06-21").all(passes => passes.is_empty())
}
