import ../testing/farms { large_farm }
import ../testing/parts { clip, track_of }
import ../testing/proposals { with_date_proposed }
import ./example { example_farm }
import ./farm { Turbine }
import ./ledger { Ledger }
import ./shadow { Point }

// The id and the minutes of each turbine whose shadow reaches the house.
fn reaching(sources: Sources) -> List<(Int, Int)> {
  sources.turbines.filter(source => source.reaches).map(source => (source.id, source.minutes))
}

test "Curlew Farm's flicker comes from two turbines on the date, and three in the year" {
  moor = example_farm()
  (date, year) = (on_date(moor, moor.date, moor.houses[3]), in_year(moor, 2027, moor.houses[3]))
  expect reaching(date) == [(2, 62), (4, 14)] and (date.overlap, date.total) == (0, 76)
  expect reaching(year) == [(2, 77 * 60 + 2), (3, 14 * 60 + 26), (4, 87 * 60 + 43)]
  expect (year.overlap, year.total) == (0, 179 * 60 + 11)
}

test "each turbine has all of its own minutes, and the total has a shared one once" {
  var moor = example_farm()
  beck = on_date(moor, moor.date, moor.houses[5])
  expect reaching(beck) == [(3, 30), (4, 43)] and (beck.overlap, beck.total) == (28, 45)

  // T4 still flickers as it slows, from 15:41 to 15:43, and T3's shadow comes at 15:56.
  moor.set_track(4, track_of([clip(941, 1000)]))
  slowed = on_date(moor, moor.date, moor.houses[5])
  expect reaching(slowed) == [(3, 30), (4, 2)] and (slowed.overlap, slowed.total) == (0, 32)
}

test "a minute that three turbines share is two minutes of overlap" {
  moor = example_farm()
  triplets = ["A", "B", "C"].map(name => Turbine { ..moor.turbines[1], name })
  year = in_year(Farm(moor.location, moor.date, turbines: triplets), 2027, moor.houses[1])
  alone = 44 * 60 + 35
  expect reaching(year) == [(1, alone), (2, alone), (3, alone)]
  expect (year.overlap, year.total) == (2 * alone, alone)
}

test "a shadow still reaches a house when stops take all of its flicker away" {
  var moor = example_farm()
  moor.set_track(2, track_of([clip(0, 1440)]))
  expect reaching(on_date(moor, moor.date, moor.houses[2])) == [(2, 0)]
}

test "a turbine's year is what the house would get if the others weren't there" {
  set_time_limit(120s)
  var large = with_date_proposed(large_farm())
  id = each(5, 17, 36)  // Shadows overlap at each of these.
  large.houses.retain((other, _) => other == id)
  year = in_year(large, 2027, large.houses[id])
  expect year.total == Ledger(large, 2027).homes[0].flicker and year.overlap > 0
  for source in year.turbines {
    var alone = copy large
    for other in large.turbines.keys() {
      if other != source.id { alone.remove(:turbine(other)) }
    }

    home = Ledger(alone, 2027).homes[0]
    expect (source.reaches, source.minutes) == (home.unstopped > 0, home.flicker)
  }
}

test "a house may be out of reach, and a farm may have no turbines" {
  moor = example_farm()
  far = in_year(moor, each(0, 9999), House { name: "Far", place: Point { east: 560, north: 2000 } })
  expect reaching(far).is_empty() and far.total == 0
  expect in_year(Farm(moor.location, moor.date), 2027, moor.houses[1])
    == Sources { turbines: [], overlap: 0, total: 0 }
}
