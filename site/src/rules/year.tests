import ./example { example_farm }

test "a leap year has one more day" {
  expect "{date_of_day(2027, 60)} {date_of_day(2027, 366)}" == "2027-03-01 2027-12-31"
  expect "{date_of_day(2028, 60)} {date_of_day(2028, 366)}" == "2028-02-29 2028-12-31"
}

// On January 3, three homes get 42, 78 and 81 minutes, and are allowed 20, 30 and 15.
test "a sample adds up the homes' flicker, and what's over each one's own allowance" {
  moor = example_farm()
  first = sample(moor.location, moor.turbines.values(), moor.houses.values(), 2027, 0)
  expect first == Sample { shaded: 201, over: 136 }
}
