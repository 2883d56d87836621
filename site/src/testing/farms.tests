// The farms that tests share, besides the page's own example.
import json
import random
import ../rules/example { example_farm }
import ../rules/farm { Farm, Hours, House, Turbine }
import ../rules/shadow { Point }
import ../rules/sun { Location }
import ../rules/year
import ./parts { clip, date_of, track_of }
import ./proposals { with_date_proposed }

fn at(east: Int, north: Int) -> Point { Point { east, north } }

// The example, with these yearly allowances for its first homes.
pub fn with_hours(hours: [Hours?]) -> Farm {
  var moor = example_farm()
  for index, allowed in hours { moor.houses[index + 1].yearly_hours = allowed }
  moor
}

// The example, grown to 20 turbines and 40 homes.
pub fn large_farm() -> Farm {
  var large = example_farm(), rng = random.new(1)
  for i in 0..16 {
    _ = large.add_turbine(Point { east: i % 4 * 500 - 750, north: -400 - i / 4 * 300 })
  }

  for _ in 0..35 {
    _ = large.add_house(Point { east: rng.between(-1500, 1500), north: rng.between(-900, 500) })
  }

  large
}

// Forty homes in eight columns, from `north` on, with rows of five turbines to the south of them.
pub fn village(rows: Int, spacing: Int = 500, north: Int = 500) -> Farm {
  village_under(
    List.filled_by(rows * 5, i => at((i % 5 - 2) * spacing, -(i / 5) * spacing)),
    north,
    30,
  )
}

// The village that slow/villages.mjs calls Crowded.
pub fn crowded() -> Farm { village(4, spacing: 300, north: 350) }

// One turbine, whose first stop spares 30 of the village's homes.
pub fn single() -> Farm {
  var farm = village_under([at(0, 0)], 500, 15)
  farm.set_track(1, track_of([clip(695, 758), clip(771, 831)]))
  farm
}

fn village_under(turbines: [Point], north: Int, allowance: Int) -> Farm {
  var farm = Farm(
    example_farm().location,
    date_of("2027-12-01"),
    turbines: List.filled_by(turbines.size, i => Turbine {
      name: "T{i + 1}",
      place: turbines[i],
      model: :large,
    }),
  )

  for i in 0..40 {
    place = at(i % 8 * 30, north + i / 8 * 40)
    farm.houses[i + 1] = House { name: "House {i + 1}", place, allowance }
  }

  farm
}

// The example with proposals for two dates in February, and a date in June open.
pub fn two_date_farm() -> Farm {
  var moor = example_farm()
  for date in ["2027-02-10", "2027-02-11"] {
    moor.date = date_of(date)
    moor = with_date_proposed(moor)
  }

  moor.on(date_of("2027-06-21"))
}

// The large farm, with two stops for each turbine on every date of 2027. They go in as JSON, which
// is far quicker than making each edit.
pub fn year_farm() -> Text {
  track = `{"clips":[{"start":500,"end":540},{"start":940,"end":980}]}`
  tracks = List.filled_by(20, index => "[{index + 1},{track}]").join(",")
  dates = List.filled_by(365, index => "\"{year.date_of_day(2027, index + 1)}\":[{tracks}]")
  "{json.encode(large_farm()).cut_text(`"stops":`).0}\"stops\":\{{dates.join(",")}}}"
}

// Under its midnight sun, a stop for the first minutes of a date begins on the date before.
pub fn arctic_farm() -> Farm {
  var arctic = Farm(
    Location { latitude: 71.0, longitude: 15.0, clock_offset: 1.0 },
    date_of("2027-06-21"),
    turbines: [Turbine { name: "T1", place: at(0, 0), run_down: 5 }],
  )
  arctic.houses[1] = House { name: "Hut", place: at(0, -850), allowance: 0 }
  arctic
}

// As version 1 wrote it. Turbine 2 has two stops, but isn't there.
pub const with_stray_stops = """
  \{"location":\{"latitude":54.6,"longitude":-2.1,"clock_offset":0},"date":"2027-02-10","wind":12,
  "turbines":[[1,\{"name":"T1","place":\{"east":-420,"north":-170},"model":"small","run_down":3}]],
  "houses":[[1,\{"name":"Heather Lea","place":\{"east":-800,"north":130},"allowance":25}]],
  "stops":\{"2027-02-10":[[1,\{"clips":[\{"start":530,"end":550,"is_locked":true}]}],
  [2,\{"clips":[\{"start":600,"end":630,"is_locked":true}]}]],
  "2027-03-01":[[2,\{"clips":[\{"start":1,"end":2}]}]]}}
  """

// As an earlier page wrote it. The ids aren't in the timeline's order, and each turbine has a stop.
pub const with_shared_names = """
  \{"stet_version":2,"location":\{"latitude":54.6,"longitude":-2.1,"clock_offset":0},
  "date":"2027-02-10","wind":12,"turbines":[
  [4,\{"name":"T3","place":\{"east":-420,"north":-170},"model":"medium","run_down":2}],
  [2,\{"name":"T3","place":\{"east":-60,"north":-60},"model":"large","run_down":3}],
  [3,\{"name":"T3 (2)","place":\{"east":250,"north":-230},"model":"medium","run_down":2}],
  [1,\{"name":"t3","place":\{"east":520,"north":-40},"model":"medium","run_down":2}]],
  "houses":[[1,\{"name":"Lea","place":\{"east":-800,"north":130},"allowance":25}],
  [2,\{"name":"Lea","place":\{"east":-560,"north":330},"allowance":20}]],
  "stops":\{"2027-02-10":[[4,\{"clips":[\{"start":530,"end":550,"is_locked":true}]}],
  [2,\{"clips":[\{"start":600,"end":610,"is_locked":false}]}],
  [3,\{"clips":[\{"start":660,"end":670,"is_locked":false}]}],
  [1,\{"clips":[\{"start":720,"end":730,"is_locked":false}]}]]}}
  """
