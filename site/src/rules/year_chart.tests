import ./example { example_farm }

// On January 3, three homes get 42, 78 and 81 minutes, and are allowed 20, 30 and 15.
test "a sample adds up the homes' flicker, and what's over each one's own allowance" {
  moor = example_farm()
  first = sample(moor.location, moor.turbines.values(), moor.houses.values(), 2027, 0)
  expect first == Sample { shaded: 201, over: 136 }
}
