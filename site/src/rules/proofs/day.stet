// Lemmas that carry a fact about rotors and homes over to the farm that they came from.
part of day

// Judging the rotors and homes comes to the same as judging the farm.
pub proof fn judged_alike(farm: Farm, date: Date, homes: [Home], rotors: [Rotor]) {
  require are_homes_of(farm, date, homes) and are_rotors_of(farm, date, rotors)
  claim every i, home in homes {
    disturbed_minutes(home, rotors) == flicker_at(farm, date, farm.houses.value_at(i))
      and range_list(0, minutes_in_day).count(minute => is_in_shadow(home, minute))
        == shadow_at(farm, date, farm.houses.value_at(i))
  } by {
    home_judged_alike(farm, date, farm.houses.value_at(i), home, rotors)
    shaded_alike(farm, date, farm.houses.value_at(i), home)
  }

  claim keeps_allowances(homes, rotors) == is_within_allowances(farm, date)
  claim rotors.sum(price) == energy_given_up(farm, date)
}

proof fn limits_judged_alike(before: Farm, after: Farm, homes: [Home], rotors: [Rotor]) {
  require only_stops_differ(before, after)
  require are_limited_homes_of(before, homes) and are_rotors_of(after, before.date, rotors)
  claim keeps_allowances(homes, rotors) == keeps_limits(before, after)
  claim rotors.sum(price) == energy_given_up(after, before.date)

  prove every i, home in homes {
    disturbed_minutes(home, rotors) == flicker_at(after, before.date, before.houses.value_at(i))
  } by {
    home_judged_alike(after, before.date, before.houses.value_at(i), home, rotors)
  }
}

pub proof fn home_judged_alike(farm: Farm, date: Date, house: House, home: Home, rotors: [Rotor]) {
  require has_shadows_of(home, house, farm.turbines.values(), lights_of(farm, date))
    and are_rotors_of(farm, date, rotors)
  claim disturbed_minutes(home, rotors) == flicker_at(farm, date, house)

  prove every minute in 0..minutes_in_day {
    is_disturbed(home, rotors, minute) == gets_flicker(farm, date, house, minute)
  } by {
    minute_judged_alike(farm, date, house, home, rotors, minute)
  }
}

proof fn minute_judged_alike(
  farm: Farm,
  date: Date,
  house: House,
  home: Home,
  rotors: [Rotor],
  minute: Int,
) {
  require has_shadows_of(home, house, farm.turbines.values(), lights_of(farm, date))
    and are_rotors_of(farm, date, rotors)
  require 0 <= minute < minutes_in_day
  claim is_disturbed(home, rotors, minute) == gets_flicker(farm, date, house, minute)

  prove every i in 0..rotors.size {
    has_pass(home.passes, i, minute) == falls_on(
      farm.turbines.value_at(i).tower(),
      house.place,
      light_of(sun.at(farm.location, date, minute)),
    )
  }
}

proof fn shaded_alike(farm: Farm, date: Date, house: House, home: Home) {
  require has_shadows_of(home, house, farm.turbines.values(), lights_of(farm, date))
  claim range_list(0, minutes_in_day).count(minute => is_in_shadow(home, minute))
    == shadow_at(farm, date, house)

  prove every minute in 0..minutes_in_day {
    is_in_shadow(home, minute) == gets_shadow(farm, date, house, minute)
  } by {
    minute_shaded_alike(farm, date, house, home, minute)
  }
}

proof fn minute_shaded_alike(farm: Farm, date: Date, house: House, home: Home, minute: Int) {
  require has_shadows_of(home, house, farm.turbines.values(), lights_of(farm, date))
  require 0 <= minute < minutes_in_day
  claim is_in_shadow(home, minute) == gets_shadow(farm, date, house, minute)

  light = light_of(sun.at(farm.location, date, minute))
  prove every i in 0..farm.turbines.size {
    has_pass(home.passes, i, minute)
      == falls_on(farm.turbines.value_at(i).tower(), house.place, light)
  }

  if home.passes.first_where(pass => pass.start <= minute < pass.end) is some(pass) {
    prove falls_on(farm.turbines[farm.turbines.key_at(pass.rotor)].tower(), house.place, light)
  }
}

proof fn only_open_date_counts(before: Farm, after: Farm, year: Year, house: House) {
  require only_open_stops_differ(before, after)
  claim yearly_flicker(after, year, house) - yearly_flicker(before, year, house)
    == if year == before.date.year {
      flicker_at(after, before.date, house) - flicker_at(before, before.date, house)
    } else {
      0
    }

  dates = dates_in(year)
  prove every date in dates {
    date == before.date or flicker_at(after, date, house) == flicker_at(before, date, house)
  } by {
    if date != before.date { farm_rules.same_flicker(before, after, date, house) }
  }

  if dates.find(before.date) is some(at) {
    sum_differs_at(
      dates,
      at,
      date => flicker_at(after, date, house),
      date => flicker_at(before, date, house),
    )
  }
}

proof fn limits_keep_the_years(before: Farm, after: Farm) {
  require only_open_stops_differ(before, after) and keeps_limits(before, after)
  claim is_within_allowances(after, before.date)
  claim every year: Year {
    every _, house in after.houses {
      yearly_excess(after, year, house) <= yearly_excess(before, year, house)
    }
  } by {
    only_open_date_counts(before, after, year, house)
  }
}
