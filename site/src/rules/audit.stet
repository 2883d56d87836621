// What's over an allowance, in each year that has a stop.
import time { Date, Year }
import ./farm { Farm }
import ./farm_rules { is_within_allowances }
import ./ledger {
  Ledger, OverDate, are_in_order, are_years_of_homes, is_excess_of, is_ledger_of, keeps_year,
  yearly_excess,
}
import ./stops { clips_on }

// A house is over its yearly allowance by this many minutes.
pub data OverYear { id: Int, year: Year, excess: Int }

pub spec fn has_stops(farm: Farm, date: Date) -> Bool {
  any id, _ in farm.turbines { clips_on(farm.stops, date, id).size > 0 }
}

// A year with no stops isn't judged.
pub spec fn is_judged(farm: Farm, year: Year) -> Bool {
  any date: Date { date.year == year and has_stops(farm, date) }
}

// Whether these are the figures of just the years that are judged, earliest first.
pub spec fn are_ledgers_of(farm: Farm, ledgers: [Ledger]) -> Bool {
  (every ledger in ledgers { is_ledger_of(farm, ledger) })
    and (every year: Year {
      (any ledger in ledgers { ledger.year == year }) == is_judged(farm, year)
    })
    and every later in 0..ledgers.size {
      every earlier in 0..later { ledgers[earlier].year < ledgers[later].year }
    }
}

// Whether this lists just the judged years' dates that are over, and that have stops or have none.
pub spec fn lists_dates_over(farm: Farm, over: [OverDate], with_stops: Bool) -> Bool {
  are_in_order(over)
    and (every entry in over { is_excess_of(farm, entry.date, entry.excess) })
    and every date: Date {
      (any entry in over { entry.date == date })
        == (is_judged(farm, date.year)
          and has_stops(farm, date) == with_stops
          and not is_within_allowances(farm, date))
    }
}

pub spec fn is_year_over(farm: Farm, entry: OverYear) -> Bool {
  farm.houses.get(entry.id) is some(house)
    and entry.excess == yearly_excess(farm, entry.year, house)
    and entry.excess > 0
}

pub spec fn has_homes_over(farm: Farm, year: Year, over: [OverYear]) -> Bool {
  every id, house in farm.houses {
    yearly_excess(farm, year, house) == 0
      or any entry in over { entry.id == id and entry.year == year }
  }
}

// Whether this lists just the homes that are over in the judged years, each by just so much.
pub spec fn lists_years_over(farm: Farm, over: [OverYear]) -> Bool {
  (every entry in over { is_judged(farm, entry.year) and is_year_over(farm, entry) })
    and every year: Year {
      not is_judged(farm, year) or has_homes_over(farm, year, over)
    }
}

// It keeps the farm that it judged, so that it can't be taken for another's.
pub type Audit {
  pub readonly farm: Farm,
  pub readonly ledgers: List<Ledger>,
  pub readonly planned: List<OverDate>,
  pub readonly unplanned: List<OverDate>,
  pub readonly yearly: List<OverYear>,
}
  claim are_ledgers_of(@farm, @ledgers)
  claim lists_dates_over(@farm, @planned, true)
  claim lists_dates_over(@farm, @unplanned, false)
  claim lists_years_over(@farm, @yearly)

pub fn Audit.new(farm: Farm) -> Audit {
  claim identical(result.farm, farm)

  ledgers = judged_years(farm).map(year => Ledger(farm, year))
  Audit {
    farm,
    ledgers,
    planned: dates_over(farm, ledgers, true),
    unplanned: dates_over(farm, ledgers, false),
    yearly: years_over(farm, ledgers),
  }
}

pub fn Audit.is_clear(self) -> Bool {
  claim result == every year: Year { not is_judged(@farm, year) or keeps_year(@farm, year) }

  @planned.is_empty() and @unplanned.is_empty() and @yearly.is_empty()
}

pub fn Audit.earliest_over(self) -> Date? { (@planned + @unplanned).map(entry => entry.date).min() }

// The ids of the houses that are over a yearly allowance in any year, in the farm's order.
pub fn Audit.homes_over(self) -> List<Int> {
  @farm.houses.keys().filter(id => @yearly.any(entry => entry.id == id))
}

// A file may have a date whose tracks are all empty.
fn is_planned_date(farm: Farm, date: Date) -> Bool {
  claim result == has_stops(farm, date)

  farm.turbines.any((id, _) => not farm.track_on(date, id).clips.is_empty())
}

fn judged_years(farm: Farm) -> List<Year> {
  claim every year: Year { result.has(year) == is_judged(farm, year) }
  claim every later in 0..result.size {
    every earlier in 0..later { result[earlier] < result[later] }
  }

  var years = List<Year>()
  dates = farm.stops.keys()
  for done, date in dates {
    invariant every year in years { is_judged(farm, year) }
    invariant every seen in dates[..done] { not has_stops(farm, seen) or years.has(seen.year) }
    invariant every later in 0..years.size {
      every earlier in 0..later { years[earlier] != years[later] }
    }

    if not years.has(date.year) and is_planned_date(farm, date) { years.push(date.year) }
  }

  years.sorted()
}

fn dates_over(farm: Farm, ledgers: [Ledger], with_stops: Bool) -> List<OverDate> {
  proved require are_ledgers_of(farm, ledgers)
  claim lists_dates_over(farm, result, with_stops)

  all_dates_over(farm, ledgers).filter(entry => is_planned_date(farm, entry.date) == with_stops)
}

fn all_dates_over(farm: Farm, ledgers: [Ledger]) -> List<OverDate> {
  proved require are_ledgers_of(farm, ledgers)
  claim are_in_order(result)
  claim every entry in result { is_over(farm, entry) }
  claim every date: Date {
    if is_judged(farm, date.year) and not is_within_allowances(farm, date) {
      any entry in result { entry.date == date }
    }
  }

  var over = List<OverDate>()
  for done, judged in ledgers {
    invariant every entry in over {
      every later in done..ledgers.size { entry.date.year < ledgers[later].year }
    }

    invariant every earlier in ledgers[..done] {
      every entry in earlier.over {
        any listed in over { listed.date == entry.date }
      }
    }

    over += judged.over
  }

  over
}

spec fn is_over(farm: Farm, entry: OverDate) -> Bool {
  is_judged(farm, entry.date.year)
    and not is_within_allowances(farm, entry.date)
    and is_excess_of(farm, entry.date, entry.excess)
}

fn years_over(farm: Farm, ledgers: [Ledger]) -> List<OverYear> {
  proved require are_ledgers_of(farm, ledgers)
  claim lists_years_over(farm, result)

  var over = List<OverYear>()
  for done, judged in ledgers {
    invariant every earlier in ledgers[..done] { has_homes_over(farm, earlier.year, over) }

    over += homes_over_in(farm, judged)
  }

  over
}

fn homes_over_in(farm: Farm, ledger: Ledger) -> List<OverYear> {
  proved require are_years_of_homes(farm, ledger.year, ledger.homes)
  claim every entry in result { entry.year == ledger.year and is_year_over(farm, entry) }
  claim has_homes_over(farm, ledger.year, result)

  ledger.homes
    .filter(home => home.excess > 0)
    .map(home => OverYear { id: home.id, year: ledger.year, excess: home.excess })
}
