// A calendar year's figures. Every date counts, planned or not, just as opening it would.
import time { Date, Year }
import ./day { Tally }
import ./farm { Farm, House }
import ./farm_rules { flicker_at, is_within_allowances, shadow_at }
import ./outages { minutes_planned_in }
import ./year { dates_in }

// These are minutes, but for `dates_over`. `excess` is how far it's over its yearly allowance.
pub data HomeYear { id: Int, flicker: Int, unstopped: Int, excess: Int, dates_over: Int }

// The energy is in kilowatt-minutes.
pub data TurbineYear { id: Int, minutes: Int, energy: Int }

// `excess` has the minutes by which each home is over, by its house's id.
pub data OverDate { date: Date, excess: Map<Int, Int> }

// The homes and the turbines are in the farm's order, and `over` has the earliest date first.
pub data Ledger {
  year: Year,
  homes: List<HomeYear>,
  turbines: List<TurbineYear>,
  over: List<OverDate>,
}

pub spec fn yearly_flicker(farm: Farm, year: Year, house: House) -> Int {
  dates_in(year).sum(date => flicker_at(farm, date, house))
}

pub spec fn yearly_excess(farm: Farm, year: Year, house: House) -> Int {
  hours = house.yearly_hours else return 0
  max(yearly_flicker(farm, year, house) - hours * 60, 0)
}

// Every home is within its daily allowance on every date of the year, and within its yearly one.
pub spec fn keeps_year(farm: Farm, year: Year) -> Bool {
  (every date: Date { date.year != year or is_within_allowances(farm, date) })
    and every _, house in farm.houses { yearly_excess(farm, year, house) == 0 }
}

// In kilowatt-minutes.
pub spec fn yearly_energy(farm: Farm, year: Year) -> Int {
  farm.turbines.entry_list()
    .sum(entry => entry.value.model.power(farm.wind) * minutes_planned_in(farm, entry.key, year))
}

// Whether these are just the homes that are over on this date, each by just so much.
pub spec fn is_excess_of(farm: Farm, date: Date, excess: Map<Int, Int>) -> Bool {
  (every id, minutes in excess { farm.houses.has(id) and minutes > 0 })
    and every id, house in farm.houses {
      (excess.get(id) else 0) == max(flicker_at(farm, date, house) - house.allowance, 0)
    }
}

pub spec fn is_year_of_home(farm: Farm, year: Year, house: House, home: HomeYear) -> Bool {
  home.flicker == yearly_flicker(farm, year, house)
    and home.unstopped == dates_in(year).sum(date => shadow_at(farm, date, house))
    and home.excess == yearly_excess(farm, year, house)
    and home.dates_over
      == dates_in(year).count(date => flicker_at(farm, date, house) > house.allowance)
}

pub spec fn are_years_of_homes(farm: Farm, year: Year, homes: [HomeYear]) -> Bool {
  homes.size == farm.houses.size and every i, home in homes {
    home.id == farm.houses.key_at(i) and is_year_of_home(farm, year, farm.houses.value_at(i), home)
  }
}

pub spec fn are_years_of_turbines(farm: Farm, year: Year, turbines: [TurbineYear]) -> Bool {
  turbines.size == farm.turbines.size and every i, turbine in turbines {
    turbine.id == farm.turbines.key_at(i)
      and turbine.minutes == minutes_planned_in(farm, turbine.id, year)
      and turbine.energy == farm.turbines.value_at(i).model.power(farm.wind) * turbine.minutes
  }
}

// The earliest comes first, and none comes twice.
pub spec fn are_in_order(over: [OverDate]) -> Bool {
  every later in 0..over.size {
    every earlier in 0..later { over[earlier].date < over[later].date }
  }
}

pub spec fn are_dates_over(farm: Farm, year: Year, over: [OverDate]) -> Bool {
  are_in_order(over)
    and (every entry in over { is_excess_of(farm, entry.date, entry.excess) })
    and every date: Date {
      (any entry in over { entry.date == date })
        == (date.year == year and not is_within_allowances(farm, date))
    }
}

pub spec fn is_ledger_of(farm: Farm, ledger: Ledger) -> Bool {
  are_years_of_homes(farm, ledger.year, ledger.homes)
    and are_years_of_turbines(farm, ledger.year, ledger.turbines)
    and are_dates_over(farm, ledger.year, ledger.over)
}

// One date's tallies, in the order of the farm's houses.
data Entry { date: Date, tallies: List<Tally> }

spec fn is_entry_of(farm: Farm, entry: Entry) -> Bool {
  entry.tallies.size == farm.houses.size and every i, tally in entry.tallies {
    tally.flicker == flicker_at(farm, entry.date, farm.houses.value_at(i))
      and tally.unstopped == shadow_at(farm, entry.date, farm.houses.value_at(i))
  }
}

spec fn are_entries_of(farm: Farm, year: Year, entries: [Entry]) -> Bool {
  entries.size == dates_in(year).size and every at, entry in entries {
    entry.date == dates_in(year)[at] and is_entry_of(farm, entry)
  }
}

pub fn Ledger.new(farm: Farm, year: Year) -> Ledger {
  claim result.year == year and is_ledger_of(farm, result)

  entries = dates_in(year).map(date => Entry { date, tallies: day.tallies_on(farm, date) })
  Ledger {
    year,
    homes: List.filled_by(farm.houses.size, index => year_of_home(farm, year, entries, index)),
    turbines: years_of_turbines(farm, year),
    over: dates_over(farm, year, entries),
  }
}

fn year_of_home(farm: Farm, year: Year, entries: [Entry], index: Size) -> HomeYear {
  proved require are_entries_of(farm, year, entries) and index < farm.houses.size
  claim result.id == farm.houses.key_at(index)
  claim is_year_of_home(farm, year, farm.houses.value_at(index), result)

  house = farm.houses.value_at(index)
  flicker = entries.sum(entry => entry.tallies[index].flicker)
  HomeYear {
    id: farm.houses.key_at(index),
    flicker,
    unstopped: entries.sum(entry => entry.tallies[index].unstopped),
    excess: if house.yearly_hours is some(hours) { max(flicker - hours * 60, 0) } else { 0 },
    dates_over: entries.count(entry => entry.tallies[index].flicker > house.allowance),
  }
}

fn years_of_turbines(farm: Farm, year: Year) -> List<TurbineYear> {
  claim are_years_of_turbines(farm, year, result)

  farm.turbines.map((id, turbine) => {
    minutes = outages.minutes_in_year(farm, id, year)
    TurbineYear { id, minutes, energy: turbine.model.power(farm.wind) * minutes }
  })
}

fn dates_over(farm: Farm, year: Year, entries: [Entry]) -> List<OverDate> {
  proved require are_entries_of(farm, year, entries)
  claim are_dates_over(farm, year, result)

  var over = List<OverDate>()
  for done, entry in entries {
    invariant are_in_order(over)
    invariant every listed in over {
      listed.date.year == year
        and not is_within_allowances(farm, listed.date)
        and is_excess_of(farm, listed.date, listed.excess)
        and every later in done..entries.size { listed.date < entries[later].date }
    }

    invariant every judged in dates_in(year)[..done] {
      is_within_allowances(farm, judged) or any listed in over { listed.date == judged }
    }

    excess = excess_of(farm, entry)
    if not excess.is_empty() { over.push(OverDate { date: entry.date, excess }) }
  }

  over
}

fn excess_of(farm: Farm, entry: Entry) -> Map<Int, Int> {
  proved require is_entry_of(farm, entry)
  claim is_excess_of(farm, entry.date, result)
  claim result.is_empty() == is_within_allowances(farm, entry.date)

  var excess = Map<Int, Int>()
  for index, tally in entry.tallies {
    invariant every id, minutes in excess { farm.houses.has(id) and minutes > 0 }
    invariant every i in 0..farm.houses.size {
      (excess.get(farm.houses.key_at(i)) else 0)
        == if i < index {
          max(entry.tallies[i].flicker - farm.houses.value_at(i).allowance, 0)
        } else {
          0
        }
    }

    minutes = tally.flicker - farm.houses.value_at(index).allowance
    if minutes > 0 { excess[farm.houses.key_at(index)] = minutes }
  }

  excess
}

pub fn Ledger.minutes_stopped(self) -> Int { @turbines.sum(turbine => turbine.minutes) }

pub fn Ledger.energy(self) -> Int { @turbines.sum(turbine => turbine.energy) }

pub fn Ledger.is_within(self) -> Bool { @over.is_empty() and @homes.all(home => home.excess == 0) }

pub proof fn sums_up_the_year(farm: Farm, ledger: Ledger) {
  require is_ledger_of(farm, ledger)
  claim ledger.is_within() == keeps_year(farm, ledger.year)
  claim ledger.turbines.sum(turbine => turbine.energy) == yearly_energy(farm, ledger.year)
}
