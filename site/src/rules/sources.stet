// Which turbines a house's flicker comes from, on one date or in a year.
import time { Date, Year }
import ./day
import ./farm { Farm, House }
import ./farm_rules { flicker_at, gets_flicker }
import ./flicker { Home, Rotor, disturbed_minutes, is_disturbed, is_in_shadow }
import ./ledger { yearly_flicker }
import ./shadow { falls_on, light_of }
import ./stops { clips_on }
import ./sun
import ./track { minutes_in_day }
import ./year { dates_in }

part proofs/sources

// One turbine's minutes of flicker at the house. Stops don't change whether its shadow `reaches`.
pub data Source { id: Int, reaches: Bool, minutes: Int }

// `turbines` has all of the farm's, in its order. Each counts a minute that it shares with others,
// but `total` only counts that once, and `overlap` is the difference.
pub data Sources { turbines: List<Source>, overlap: Int, total: Int }

// The brief's rules for one turbine, which is at `index` in the farm's order.
spec fn shades(farm: Farm, date: Date, house: House, index: Int, minute: Int) -> Bool {
  0 <= index < farm.turbines.size
    and falls_on(
      farm.turbines.value_at(index).tower(),
      house.place,
      light_of(sun.at(farm.location, date, minute)),
    )
}

spec fn disturbs(farm: Farm, date: Date, house: House, index: Int, minute: Int) -> Bool {
  shades(farm, date, house, index, minute)
    and any earlier in minute - farm.turbines.value_at(index).run_down..=minute {
      every clip in clips_on(farm.stops, date, farm.turbines.key_at(index)) {
        earlier < clip.start or clip.end <= earlier
      }
    }
}

spec fn reaches_on(farm: Farm, date: Date, house: House, index: Int) -> Bool {
  any minute in 0..minutes_in_day { shades(farm, date, house, index, minute) }
}

spec fn flicker_from(farm: Farm, date: Date, house: House, index: Int) -> Int {
  range_list(0, minutes_in_day).count(minute => disturbs(farm, date, house, index, minute))
}

// How many turbines flicker at the house in this minute.
spec fn crowd(farm: Farm, date: Date, house: House, minute: Int) -> Int {
  range_list(0, farm.turbines.size).count(index => disturbs(farm, date, house, index, minute))
}

// A minute is repeated once for each turbine that flickers in it, after the first.
spec fn repeats_on(farm: Farm, date: Date, house: House) -> Int {
  range_list(0, minutes_in_day).sum(minute => max(crowd(farm, date, house, minute) - 1, 0))
}

spec fn is_source_on(farm: Farm, date: Date, house: House, index: Int, source: Source) -> Bool {
  0 <= index < farm.turbines.size
    and source.id == farm.turbines.key_at(index)
    and source.reaches == reaches_on(farm, date, house, index)
    and source.minutes == flicker_from(farm, date, house, index)
}

// What a neighbor can check. The turbines that are left out of the table have no minutes.
spec fn adds_up(sources: Sources) -> Bool {
  sources.turbines.sum(source => source.minutes) - sources.overlap == sources.total
    and sources.overlap >= 0
    and every source in sources.turbines {
      0 <= source.minutes <= sources.total and (source.reaches or source.minutes == 0)
    }
}

spec fn are_sources_on(farm: Farm, date: Date, house: House, sources: Sources) -> Bool {
  sources.turbines.size == farm.turbines.size
    and (every index, source in sources.turbines { is_source_on(farm, date, house, index, source) })
    and sources.total == flicker_at(farm, date, house)
    and sources.overlap == repeats_on(farm, date, house)
}

spec fn is_source_in(farm: Farm, year: Year, house: House, index: Int, source: Source) -> Bool {
  0 <= index < farm.turbines.size
    and source.id == farm.turbines.key_at(index)
    and source.reaches == (any date in dates_in(year) { reaches_on(farm, date, house, index) })
    and source.minutes == dates_in(year).sum(date => flicker_from(farm, date, house, index))
}

spec fn are_days_of(farm: Farm, year: Year, house: House, days: [Sources]) -> Bool {
  days.size == dates_in(year).size and every at, one in days {
    are_sources_on(farm, dates_in(year)[at], house, one) and adds_up(one)
  }
}

pub fn on_date(farm: Farm, date: Date, house: House) -> Sources {
  claim are_sources_on(farm, date, house, result)
  claim adds_up(result)

  home = day.homes_from(farm.turbines.values(), [house], sun.path(farm.location, date))[0]
  rotors = day.rotors_on(farm, date)
  turbines = List.filled_by(rotors.size, index => source_on(farm, date, house, home, rotors, index))
  total = home.flicker_minutes(rotors)
  proof day.home_judged_alike(farm, date, house, home, rotors)
  proof sources_add_up(farm, date, house, turbines)
  Sources { turbines, overlap: turbines.sum(source => source.minutes) - total, total }
}

fn source_on(
  farm: Farm,
  date: Date,
  house: House,
  home: Home,
  rotors: [Rotor],
  index: Size,
) -> Source {
  proved require day.has_shadows_of(home, house, farm.turbines.values(), day.lights_of(farm, date))
  proved require day.are_rotors_of(farm, date, rotors) and index < rotors.size
  claim is_source_on(farm, date, house, index, result)

  alone = Home { ..home, passes: home.passes.filter(pass => pass.rotor == index) }
  prove every minute in 0..minutes_in_day {
    is_in_shadow(alone, minute) == shades(farm, date, house, index, minute)
  } by {
    prove is_in_shadow(alone, minute) == day.has_pass(home.passes, index, minute)
    prove day.has_pass(home.passes, index, minute) == shades(farm, date, house, index, minute)
  }

  proof judged_alone(farm, date, house, index, alone, rotors)
  Source {
    id: farm.turbines.key_at(index),
    reaches: not alone.passes.is_empty(),
    minutes: alone.flicker_minutes(rotors),
  }
}

pub fn in_year(farm: Farm, year: Year, house: House) -> Sources {
  claim result.turbines.size == farm.turbines.size
  claim every index, source in result.turbines { is_source_in(farm, year, house, index, source) }
  claim result.total == yearly_flicker(farm, year, house)
  claim result.overlap == dates_in(year).sum(date => repeats_on(farm, date, house))
  claim adds_up(result)

  days = dates_in(year).map(date => on_date(farm, date, house))
  turbines = List.filled_by(farm.turbines.size, index => source_in(farm, year, house, days, index))
  total = days.sum(one => one.total)
  proof days_add_up(days, turbines)
  proof days_are_the_year(farm, year, house, days)
  Sources { turbines, overlap: turbines.sum(source => source.minutes) - total, total }
}

fn source_in(farm: Farm, year: Year, house: House, days: [Sources], index: Size) -> Source {
  proved require are_days_of(farm, year, house, days) and index < farm.turbines.size
  claim is_source_in(farm, year, house, index, result)
  claim is_sum_of(days, index, result)

  prove every at, one in days {
    is_source_on(farm, dates_in(year)[at], house, index, one.turbines[index])
  }

  Source {
    id: farm.turbines.key_at(index),
    reaches: days.any(one => one.turbines[index].reaches),
    minutes: days.sum(one => one.turbines[index].minutes),
  }
}

pub fn Sources.is_empty(self) -> Bool { not @turbines.any(source => source.reaches) }

pub fn Sources.reaches(self, id: Int) -> Bool {
  @turbines.any(source => source.id == id and source.reaches)
}

pub fn Sources.minutes_from(self, id: Int) -> Int? {
  @turbines.first_where(source => source.id == id)?.minutes
}
