// Which turbines a house's flicker comes from, on one date or in a year.
import time { Date, Year }
import ./day
import ./farm { Farm, House }
import ./flicker { Home }
import ./sun
import ./year { dates_in }

// One turbine's minutes of flicker at the house. Stops don't change whether its shadow `reaches`.
pub data Source { id: Int, reaches: Bool, minutes: Int }

// `turbines` has all of the farm's, in its order. Each counts a minute that it shares with others,
// but `total` only counts that once, and `overlap` is the difference.
pub data Sources { turbines: List<Source>, overlap: Int, total: Int }

pub fn on_date(farm: Farm, date: Date, house: House) -> Sources {
  home = day.homes_of(farm.turbines.values(), [house], sun.path(farm.location, date))[0]
  rotors = day.rotors_on(farm, date)
  turbines = List.filled_by(rotors.size, index => {
    passes = home.passes.filter(pass => pass.rotor == index)
    Source {
      id: farm.turbines.key_at(index),
      reaches: not passes.is_empty(),
      minutes: Home { ..home, passes }.flicker_minutes(rotors),
    }
  })

  total = home.flicker_minutes(rotors)
  Sources { turbines, overlap: turbines.sum(source => source.minutes) - total, total }
}

pub fn in_year(farm: Farm, year: Year, house: House) -> Sources {
  days = dates_in(year).map(date => on_date(farm, date, house))
  turbines = List.filled_by(farm.turbines.size, index => Source {
    id: farm.turbines.key_at(index),
    reaches: days.any(one => one.turbines[index].reaches),
    minutes: days.sum(one => one.turbines[index].minutes),
  })

  total = days.sum(one => one.total)
  Sources { turbines, overlap: turbines.sum(source => source.minutes) - total, total }
}

pub fn Sources.is_empty(self) -> Bool { not @turbines.any(source => source.reaches) }

pub fn Sources.reaches(self, id: Int) -> Bool {
  @turbines.any(source => source.id == id and source.reaches)
}

pub fn Sources.minutes_from(self, id: Int) -> Int? {
  @turbines.first_where(source => source.id == id)?.minutes
}
