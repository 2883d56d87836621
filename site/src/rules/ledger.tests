import ../testing/farms { arctic_farm }
import ../testing/parts { clip, date_of, track_of }
import ../testing/proposals { with_date_proposed }
import ./example { example_farm }

fn in_minutes(times: [(Int, Int)]) -> List<Int> {
  times.map(((hours, minutes)) => hours * 60 + minutes)
}

test "the example's year counts every date, and its one stop" {
  ledger = Ledger(example_farm(), 2027)
  expect ledger.homes.map(home => home.flicker)
    == in_minutes([(75, 59), (90, 28), (179, 11), (111, 9), (65, 50)])
  expect ledger.homes.map(home => home.unstopped - home.flicker) == [18, 0, 0, 0, 0]
  expect ledger.homes.map(home => home.dates_over) == [94, 126, 139, 130, 90]
  expect ledger.homes.all(home => home.excess == 0) and ledger.over.size == 191
  expect ledger.turbines.map(it => (it.minutes, it.energy))
    == [(20, 24_800), (0, 0), (0, 0), (0, 0)]
}

test "a leap year has 366 dates, and none of another year's stops" {
  ledger = Ledger(example_farm(), 2028)
  expect ledger.homes.map(home => home.flicker)
    == in_minutes([(76, 3), (91, 16), (180, 44), (112, 27), (65, 59)])
  expect ledger.energy() == 0
}

test "a home that has exactly its yearly allowance is within it" {
  var moor = example_farm()
  moor.houses[5].yearly_hours = 65
  moor.houses[1].yearly_hours = 0
  expect Ledger(moor, 2027).homes.map(home => home.excess) == [4559, 0, 0, 0, 50]

  // These take Beck Cottage's 45 minutes on the open date, and then 5 on the next.
  for id in [3, 4] { moor.set_track(id, track_of([clip(900, 1000)])) }
  moor.date = date_of("2027-02-11")
  for id in [3, 4] { moor.set_track(id, track_of([clip(958, 965)])) }
  beck = Ledger(moor, 2027).homes[4]
  expect beck.flicker == 65 * 60 and beck.excess == 0
}

test "a minute that two dates' stops share counts once" {
  var arctic = arctic_farm()
  for date in ["2027-06-21", "2027-06-22"] {
    arctic.date = date_of(date)
    arctic = with_date_proposed(arctic)
    expect arctic.track(1).clips.sum(stop => stop.minutes()) == 38
  }

  expect Ledger(arctic, 2027).turbines == [TurbineYear { id: 1, minutes: 71, energy: 71 * 1240 }]
}

test "a stop belongs to its date's year, even if it begins in the year before" {
  var moor = example_farm()
  for (date, stop) in [("2027-12-31", clip(1435, 1440)), ("2028-01-01", clip(-10, 3))] {
    moor.date = date_of(date)
    moor.set_track(2, track_of([stop]))
  }

  expect Ledger(moor, 2027).minutes_stopped() == 25 and Ledger(moor, 2028).minutes_stopped() == 13
}

test "the calendar's first and last years have figures, and so has an empty plan" {
  moor = example_farm()
  expect Ledger(moor, each(0, 9999)).homes.all(home => home.flicker > 3600)
  expect Ledger(Farm(moor.location, moor.date), 2027)
    == Ledger { year: 2027, homes: [], turbines: [], over: [] }
}
