import ./example { example_farm }
import ./sun { date_of }
import ./track { clip, track_of }

test "the stops are listed in order of time, whichever turbine and date they're on" {
  var moor = example_farm()
  moor.set_track(2, track_of([clip(900, 930), clip(400, 401)]))
  moor.date = date_of("2027-01-01")
  moor.set_track(4, track_of([clip(1430, 1440), clip(-2, 4)]))
  expect to_csv(moor).lines()[1..] == [
    "T4,2026-12-31 23:58,2027-01-01 00:04,6,no,124.0",
    "T4,2027-01-01 23:50,2027-01-02 00:00,10,no,206.7",
    "T2,2027-02-10 06:40,2027-02-10 06:41,1,no,43.4",
    "T1,2027-02-10 08:50,2027-02-10 09:10,20,yes,413.3",
    "T2,2027-02-10 15:00,2027-02-10 15:30,30,no,1302.0",
  ]
}
