import json
import ../testing/farms { arctic_farm, with_hours }
import ../testing/parts { clip, date_of, locked, track_of }
import ../testing/proposals { flicker_today, holds_for, with_date_proposed, with_year_proposed }
import ./example { example_farm }
import ./flicker { lost_energy }

fn kilowatt_hours(farm: Farm) -> Int { (Ledger(farm, 2027).energy() + 30) / 60 }

test "the example's year has stops on 191 dates, and the locked stop and 2028 are as they were" {
  var moor = example_farm().on(date_of("2028-06-21"))
  moor.set_track(3, track_of([clip(600, 610)]))
  expect not has_unlocked(moor, 2027) and has_unlocked(moor, 2028)
  after = with_year_proposed(moor)
  expect after.stops.keys().count(date => date.year == 2027) == 191 and after.stops.size == 192
  expect kilowatt_hours(after) == 501_030 and Ledger(after, 2027).over.is_empty()
  expect after.track_on(date_of("2027-02-10"), 1).locked_clips() == [locked(530, 550)]
  expect locked_only(after, 2027) == moor
}

test "with 30 hours each, neither a date's proposal nor another year's costs more" {
  var planned = with_year_proposed(with_hours([30, 30, 30, 30, 30]))
  cost = kilowatt_hours(planned)
  expect cost <= 640_000 and Ledger(planned, 2027).homes.all(home => home.flicker <= 1800)
  expect with_year_proposed(planned) == planned
  planned = with_date_proposed(planned)
  expect kilowatt_hours(planned) <= cost and Ledger(planned, 2027).is_within()
}

test "the same farm gets the same proposal, whichever date is open, and after it's been saved" {
  moor = with_hours([30, none, 30, 10, 30])
  reopened = json.decode<Farm>(json.encode(moor)).on(date_of("2027-09-09"))
  expect with_year_proposed(reopened).stops == with_year_proposed(moor).stops
}

test "a home that's allowed no hours gets no flicker, even once a date is proposed again" {
  var planned = with_year_proposed(with_hours([none, 0]))
  expect Ledger(planned, 2027).homes[1].flicker == 0
  planned.clear_unlocked()
  expect Ledger(planned, 2027).homes[1].excess == 50
  planned = with_date_proposed(planned)
  expect flicker_today(planned) == [28, 0, 30, 15, 20]
}

test "if the locked stops are enough, the others go, whatever the search says" {
  var moor = example_farm()
  for _, edit house in moor.houses { house.allowance = 1440 }
  var stopped = copy moor
  stopped.set_track(2, track_of([clip(1, 1400)]))
  expect propose(stopped, 2027, holds_for(example_farm(), 2027)) == moor
  expect with_year_proposed(Farm(moor.location, moor.date)).stops.is_empty()
}

test "a suggestion that breaks a daily or a yearly allowance gives way to a blanket curfew" {
  holds = if each(true, false) {
    List.filled(365, List<Cell>())
  } else {
    holds_for(example_farm(), 2027)
  }

  after = propose(with_hours([30]), 2027, holds)
  expect Ledger(after, 2027).homes.all(home => home.flicker == 0)
}

test "stops that are cheaper than the suggestion are kept, if they keep every allowance" {
  planned = with_year_proposed(example_farm())
  stricter = holds_for(with_hours([1, 1]), 2027)
  expect propose(planned, 2027, stricter) == planned

  var changed = copy planned
  changed.houses[1].yearly_hours = 1
  expect Ledger(propose(changed, 2027, stricter), 2027).is_within()
}

test "under a midnight sun, the year costs less than its dates do, and keeps every allowance" {
  planned = with_year_proposed(arctic_farm())
  figures = Ledger(planned, 2027)
  expect figures.homes[0].flicker == 0
  expect figures.energy() < dates_in(2027).sum(date => lost_energy(day.rotors_on(planned, date)))
}
