import ../testing/parts { clip, date_of, track_of }
import ../testing/proposals { flicker_today, with_date_proposed }
import ./example { example_farm }
import ./flicker { lost_energy }

test "with no yearly allowances, or generous ones, the limits are the daily allowances" {
  var moor = example_farm()
  moor.houses[3].yearly_hours = each(none, 200)
  expect on_open_date(moor) == [30, 20, 30, 15, 20]
  expect with_date_proposed(moor).stops == with_date_proposed(example_farm()).stops
}

// Curlew Farm gets 179 h 11 min, of which 76 minutes are on the open date.
test "a date gets only what the other dates leave of a yearly allowance" {
  var moor = example_farm()
  moor.houses[3].yearly_hours = 178
  after = with_date_proposed(moor)
  expect flicker_today(after) == [28, 20, 5, 15, 20]
  expect Ledger(after, 2027).homes[2].flicker == 178 * 60
  expect with_date_proposed(after) == after
}

test "if the other dates alone exceed it, the daily allowance still holds" {
  var moor = example_farm()
  moor.houses[2].yearly_hours = 0
  expect on_open_date(moor)[1] == 20
    and lost_energy(day.rotors_of(with_date_proposed(moor))) == 301_320
}

test "and the home gets no more than it had, though that would be cheaper" {
  var moor = example_farm()
  moor.houses[2].yearly_hours = 0
  moor.set_track(2, track_of([clip(400, 550)]))
  expect flicker_today(moor)[1] == 7 and flicker_today(with_date_proposed(moor))[1] == 7
}

// Beck Cottage gets 65 h 59 min in 2028, and 9 minutes less in 2027.
test "the limits are those of the open date's own year" {
  var moor = example_farm().on(date_of("2028-02-10"))
  moor.houses[5] = House { ..moor.houses[5], allowance: 1440, yearly_hours: 66 }
  expect on_open_date(moor)[4] == flicker_today(moor)[4] + 1
}
