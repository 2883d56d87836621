import random
import ./day
import ./sun { date_of }

// The example, grown to 20 turbines and 40 homes.
pub fn large_farm() -> Farm {
  var large = example_farm(), rng = random.new(1)
  for i in 0..16 {
    _ = large.add_turbine(Point { east: i % 4 * 500 - 750, north: -400 - i / 4 * 300 })
  }

  for _ in 0..35 {
    _ = large.add_house(Point { east: rng.between(-1500, 1500), north: rng.between(-900, 500) })
  }

  large
}

// The example with proposals for two dates in February, and a date in June open.
pub fn two_date_farm() -> Farm {
  var moor = example_farm()
  for date in ["2027-02-10", "2027-02-11"] {
    moor.date = date_of(date)
    day.propose_stops(edit moor)
  }

  moor.on(date_of("2027-06-21"))
}
