import json
import random
import ./day_search
import ./year
import ./sun { date_of }
import ./track { clip, track_of }

// The example, grown to 20 turbines and 40 homes.
pub fn large_farm() -> Farm {
  var large = example_farm(), rng = random.new(1)
  for i in 0..16 {
    _ = large.add_turbine(Point { east: i % 4 * 500 - 750, north: -400 - i / 4 * 300 })
  }

  for _ in 0..35 {
    _ = large.add_house(Point { east: rng.between(-1500, 1500), north: rng.between(-900, 500) })
  }

  large
}

// Forty homes in eight columns, from `north` on, with rows of five turbines to the south of them.
pub fn village(rows: Int, spacing: Int = 500, north: Int = 500) -> Farm {
  village_under(
    List.filled_by(rows * 5, i => at((i % 5 - 2) * spacing, -(i / 5) * spacing)),
    north,
    30,
  )
}

// One turbine, whose first stop spares 30 of the village's homes.
pub fn single() -> Farm {
  var farm = village_under([at(0, 0)], 500, 15)
  farm.set_track(1, track_of([clip(695, 758), clip(771, 831)]))
  farm
}

fn village_under(turbines: [Point], north: Int, allowance: Int) -> Farm {
  var farm = Farm(
    example_farm().location,
    date_of("2027-12-01"),
    turbines: List.filled_by(turbines.size, i => Turbine {
      name: "T{i + 1}",
      place: turbines[i],
      model: :large,
    }),
  )

  for i in 0..40 {
    place = at(i % 8 * 30, north + i / 8 * 40)
    farm.houses[i + 1] = House { name: "House {i + 1}", place, allowance }
  }

  farm
}

// The example with proposals for two dates in February, and a date in June open.
pub fn two_date_farm() -> Farm {
  var moor = example_farm()
  for date in ["2027-02-10", "2027-02-11"] {
    moor.date = date_of(date)
    day_search.propose_stops(edit moor)
  }

  moor.on(date_of("2027-06-21"))
}

// The large farm, with two stops for each turbine on every date of 2027. They go in as JSON, which
// is far quicker than making each edit.
pub fn year_farm() -> Text {
  track = `{"clips":[{"start":500,"end":540},{"start":940,"end":980}]}`
  tracks = List.filled_by(20, index => "[{index + 1},{track}]").join(",")
  dates = List.filled_by(365, index => "\"{year.date_of_day(2027, index + 1)}\":[{tracks}]")
  "{json.encode(large_farm()).cut_text(`"stops":`).0}\"stops\":\{{dates.join(",")}}}"
}

// Under its midnight sun, a stop for the first minutes of a date begins on the date before.
pub fn arctic_farm() -> Farm {
  var arctic = Farm(
    Location { latitude: 71.0, longitude: 15.0, clock_offset: 1.0 },
    date_of("2027-06-21"),
    turbines: [Turbine { name: "T1", place: at(0, 0), run_down: 5 }],
  )
  arctic.houses[1] = House { name: "Hut", place: at(0, -850), allowance: 0 }
  arctic
}
