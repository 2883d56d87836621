// How much flicker a proposal for the open date may leave at each home, so as not to spoil the
// year.
import ./day
import ./farm { Farm, House }
import ./farm_rules { flicker_at }
import ./flicker { Allowance }
import ./ledger { Ledger, yearly_flicker }

// Besides its daily allowance, a home gets no more than the other dates leave of its yearly one. If
// they alone exceed that, it gets no more than it has now.
pub spec fn limit_at(farm: Farm, house: House) -> Int {
  hours = house.yearly_hours else return house.allowance
  now = flicker_at(farm, farm.date, house)
  elsewhere = yearly_flicker(farm, farm.date.year, house) - now
  min(house.allowance, if elsewhere <= hours * 60 { hours * 60 - elsewhere } else { now })
}

// Whether the open date is within the limits that were set by `before`.
pub spec fn keeps_limits(before: Farm, after: Farm) -> Bool {
  every _, house in before.houses {
    flicker_at(after, before.date, house) <= limit_at(before, house)
  }
}

// They're in the order of the farm's houses.
pub fn on_open_date(farm: Farm) -> List<Allowance> {
  claim result.size == farm.houses.size
  claim every i, limit in result { limit == limit_at(farm, farm.houses.value_at(i)) }

  // A year takes a while to add up.
  if farm.houses.all((_, house) => house.yearly_hours is none) {
    return farm.houses.map((_, house) => house.allowance)
  }

  (years, today) = (Ledger(farm, farm.date.year).homes, day.tallies_on(farm, farm.date))
  List.filled_by(
    farm.houses.size,
    i => limit_of(farm.houses.value_at(i), years[i].flicker, today[i].flicker),
  )
}

fn limit_of(house: House, in_year: Int, now: Int) -> Allowance {
  hours = house.yearly_hours else return house.allowance
  room = hours * 60 - (in_year - now)
  min(house.allowance, if room >= 0 { room } else { now })
}
