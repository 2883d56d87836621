test "a leap year has one more day" {
  expect "{date_of_day(2027, 60)} {date_of_day(2027, 366)}" == "2027-03-01 2027-12-31"
  expect "{date_of_day(2028, 60)} {date_of_day(2028, 366)}" == "2028-02-29 2028-12-31"
}
