import json
import ../testing/farms { two_date_farm }
import ../testing/parts { clip, date_of, track_of }
import ./example { example_farm }

fn listed(farm: Farm) -> List<Text> {
  Audit(farm).planned.map(entry => {
    homes = entry.excess.map((id, minutes) => "{farm.houses[id].name} {minutes}")
    "{entry.date}: {homes.join(", ")}"
  })
}

test "a home that has exactly its allowance isn't over, and dates with no stops are listed apart" {
  var moor = two_date_farm()
  expect listed(moor).is_empty()
  moor.wind = 12
  moor.date = date_of("2027-02-12")
  audit = Audit(moor)
  expect audit.planned.is_empty() and audit.unplanned.size == 189 and not audit.is_clear()
  expect audit.unplanned.first_where(entry => entry.date == moor.date)?.excess.size == 5
  expect audit.earliest_over() == date_of("2027-01-01")
}

test "another clock puts every home over on both dates" {
  var moor = two_date_farm()
  moor.location.clock_offset = 1.0
  expect listed(moor)[0]
    == "2027-02-10: Heather Lea 16, Old Forge 30, Curlew Farm 32, The Manse 28, Beck Cottage 25"
  expect Audit(moor).planned.map(entry => entry.excess.size) == [5, 5]
}

test "a slower rotor, or a lower allowance, puts a home a minute over" {
  var slower = two_date_farm(), stricter = two_date_farm()
  expect slower.change_turbine(2, (edit it) => it.run_down = 4)
  expect listed(slower)
    == ["2027-02-10: Old Forge 1, Curlew Farm 1", "2027-02-11: Old Forge 1, Curlew Farm 1"]
  stricter.houses[1].allowance = 29
  expect listed(stricter) == ["2027-02-11: Heather Lea 1"]
}

test "a locked stop makes a date planned, and dates of any year come earliest first" {
  var moor = example_farm()
  expect listed(moor) == ["2027-02-10: Old Forge 30, Curlew Farm 46, The Manse 28, Beck Cottage 25"]
  for date in ["9999-02-10", "2027-06-21", "2026-12-21", "0000-02-10"] {
    moor.date = date_of(date)
    moor.set_track(3, track_of([clip(1, 2)]))
  }

  expect Audit(moor).planned.map(entry => "{entry.date}")
    == ["0000-02-10", "2026-12-21", "2027-02-10", "9999-02-10"]
}

test "a date isn't planned if a file gives it only an empty track" {
  saved = json.encode(example_farm()).replace(`{"start":530,"end":550,"is_locked":true}`, "")
  opened = json.decode<Farm>(saved)
  expect opened.stops.size == 1 and Audit(opened).is_clear()
}

test "no date is over if there are no homes" {
  var moor = example_farm()
  moor.houses = Map()
  expect Audit(moor).is_clear() and Audit(Farm(moor.location, moor.date)).is_clear()
}

test "a year is judged once it has a stop, whichever date is open" {
  var moor = example_farm()
  moor.houses[5].yearly_hours = 65
  moor.date = date_of("2028-06-21")
  before = Audit(moor)
  expect before.unplanned.size == 190 and before.unplanned.all(entry => entry.date.year == 2027)
  expect before.yearly == [OverYear { id: 5, year: 2027, excess: 50 }]

  moor.set_track(3, track_of([clip(1, 2)]))
  after = Audit(moor)
  expect after.planned.size == 1 and after.unplanned.size == 190 + 191
  expect after.yearly.map(entry => (entry.year, entry.excess)) == [(2027, 50), (2028, 59)]
  expect after.homes_over() == [5]
}

test "a yearly allowance can be all that's over" {
  var moor = example_farm()
  for _, edit house in moor.houses { house.allowance = 1440 }
  moor.houses[5].yearly_hours = 66
  expect Audit(moor).is_clear()
  moor.houses[5].yearly_hours = 65
  expect not Audit(moor).is_clear() and Audit(moor).earliest_over() is none
}
