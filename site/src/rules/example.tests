import random

// The example, grown to 20 turbines and 40 homes.
pub fn large_farm() -> Farm {
  var large = example_farm(), rng = random.new(1)
  for i in 0..16 {
    _ = large.add_turbine(Point { east: i % 4 * 500 - 750, north: -400 - i / 4 * 300 })
  }

  for _ in 0..35 {
    _ = large.add_house(Point { east: rng.between(-1500, 1500), north: rng.between(-900, 500) })
  }

  large
}
