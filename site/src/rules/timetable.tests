import ../testing/parts { clip, date_of, track_of }
import ../testing/proposals { with_date_proposed }
import ./example { example_farm }
import ./farm { House, Turbine }
import ./shadow { Point }
import ./sun { Location }

test "the stops are listed in order of time, whichever turbine and date they're on" {
  var moor = example_farm()
  moor.set_track(2, track_of([clip(900, 930), clip(400, 401)]))
  moor.date = date_of("2027-01-01")
  moor.set_track(4, track_of([clip(1430, 1440), clip(-2, 4)]))
  expect to_csv(moor).lines()[1..] == [
    "T4,2026-12-31 23:58,2027-01-01 00:04,6,no,124.0,UTC+00:00",
    "T4,2027-01-01 23:50,2027-01-02 00:00,10,no,206.7,UTC+00:00",
    "T2,2027-02-10 06:40,2027-02-10 06:41,1,no,43.4,UTC+00:00",
    "T1,2027-02-10 08:50,2027-02-10 09:10,20,yes,413.3,UTC+00:00",
    "T2,2027-02-10 15:00,2027-02-10 15:30,30,no,1302.0,UTC+00:00",
  ]
}

test "stops of two dates that overlap or touch are one row, and those a minute apart are two" {
  var moor = example_farm()
  moor.date = date_of("2027-03-02")
  for id in [2, 3, 4] { moor.set_track(id, track_of([clip(-6, 4)])) }
  moor.date = date_of("2027-03-01")
  moor.set_track(2, track_of([clip(1420, 1436), clip(1437, 1438)]))
  moor.set_locked(2, 1, true)
  moor.set_track(3, track_of([clip(1430, 1434)]))
  moor.set_track(4, track_of([clip(1431, 1433)]))
  expect to_csv(moor).lines()[2..] == [
    "T2,2027-03-01 23:40,2027-03-02 00:04,24,partly,1041.6,UTC+00:00",
    "T3,2027-03-01 23:50,2027-03-02 00:04,14,no,289.3,UTC+00:00",
    "T4,2027-03-01 23:51,2027-03-01 23:53,2,no,41.3,UTC+00:00",
    "T4,2027-03-01 23:54,2027-03-02 00:04,10,no,206.7,UTC+00:00",
  ]
}

fn t1_rows(farm: Farm) -> List<Text> {
  to_csv(farm).lines().filter(row => row.starts_with("T1,")).map(row => "{row}")
}

// Heather Lea is only within its allowance if T1 stays still as the locked stop begins at 08:50.
test "a proposed stop that leads into a locked one is one row with it" {
  var moor = example_farm()
  moor.houses[1].allowance = 23
  moor = with_date_proposed(moor)
  expect moor.track(1).clips.map(stop => (stop.start, stop.end)) == [(530, 550), (525, 530)]
  expect t1_rows(moor) == ["T1,2027-02-10 08:45,2027-02-10 09:10,25,partly,516.7,UTC+00:00"]
  moor.set_locked(1, 1, true)
  expect t1_rows(moor) == ["T1,2027-02-10 08:45,2027-02-10 09:10,25,yes,516.7,UTC+00:00"]
}

test "under a midnight sun, two dates' proposals make one stop across midnight" {
  var arctic = Farm(
    Location { latitude: 78.2, longitude: 15.6, clock_offset: 1.0 },
    date_of("2027-06-21"),
    turbines: [Turbine { name: "T1", place: Point { east: 0, north: 0 } }],
  )
  arctic.houses[1] = House { name: "Hut", place: Point { east: 0, north: -390 }, allowance: 0 }
  arctic = with_date_proposed(arctic)
  arctic.date = date_of("2027-06-22")
  arctic = with_date_proposed(arctic)
  expect arctic.track_on(date_of("2027-06-21"), 1).clips == [clip(-2, 31), clip(1406, 1440)]
  expect arctic.track(1).clips == [clip(-2, 31), clip(1406, 1440)]
  expect to_csv(arctic).lines()[1..] == [
    "T1,2027-06-20 23:58,2027-06-21 00:31,33,no,682.0,UTC+01:00",
    "T1,2027-06-21 23:26,2027-06-22 00:31,65,no,1343.3,UTC+01:00",
    "T1,2027-06-22 23:26,2027-06-23 00:00,34,no,702.7,UTC+01:00",
  ]
}

test "a stop may last to the end of the calendar" {
  var moor = example_farm()
  moor.date = date_of("9999-12-31")
  moor.set_track(1, track_of([clip(1430, 1440)]))
  expect to_csv(moor).lines()[2] == "T1,9999-12-31 23:50,9999-12-31 24:00,10,no,206.7,UTC+00:00"
}

test "the last column names the site's clock" {
  var moor = example_farm()
  (hours, name) = each((0.0, "UTC+00:00"), (5.75, "UTC+05:45"), (-3.5, "UTC-03:30"))
  moor.location.clock_offset = hours
  expect to_csv(moor).lines() == [
    "Turbine,Switch off,Switch on,Minutes,Locked,kWh given up,Clock",
    "T1,2027-02-10 08:50,2027-02-10 09:10,20,yes,413.3,{name}",
  ]
}

test "a name that a spreadsheet would change has an apostrophe in front" {
  var moor = example_farm()
  name = each("02", "E1")
  expect moor.change_turbine(1, (edit turbine) => turbine.name = copy name)
  expect to_csv(moor).lines()[1].starts_with("\"'{name}\",")
}
