// Lemmas that carry a fact about rotors and homes over to the farm that they came from.
part of day

// Judging the rotors and homes comes to the same as judging the farm.
pub proof fn judged_alike(farm: Farm, date: Date, homes: [Home], rotors: [Rotor]) {
  require are_homes_of(farm, date, homes) and are_rotors_of(farm, date, rotors)
  claim every i, home in homes {
    disturbed_minutes(home, rotors) == flicker_at(farm, date, farm.houses.value_at(i))
      and range_list(0, minutes_in_day).count(minute => is_in_shadow(home, minute))
        == shadow_at(farm, date, farm.houses.value_at(i))
  } by {
    home_judged_alike(farm, date, farm.houses.value_at(i), home, rotors)
    shaded_alike(farm, date, farm.houses.value_at(i), home)
  }

  claim keeps_allowances(homes, rotors) == is_within_allowances(farm, date)
  claim rotors.sum(price) == energy_given_up(farm, date)
}

pub proof fn home_judged_alike(farm: Farm, date: Date, house: House, home: Home, rotors: [Rotor]) {
  require has_shadows_of(home, house, farm.turbines.values(), lights_of(farm, date))
    and are_rotors_of(farm, date, rotors)
  claim disturbed_minutes(home, rotors) == flicker_at(farm, date, house)

  prove every minute in 0..minutes_in_day {
    is_disturbed(home, rotors, minute) == gets_flicker(farm, date, house, minute)
  } by {
    minute_judged_alike(farm, date, house, home, rotors, minute)
  }
}

proof fn minute_judged_alike(
  farm: Farm,
  date: Date,
  house: House,
  home: Home,
  rotors: [Rotor],
  minute: Int,
) {
  require has_shadows_of(home, house, farm.turbines.values(), lights_of(farm, date))
    and are_rotors_of(farm, date, rotors)
  require 0 <= minute < minutes_in_day
  claim is_disturbed(home, rotors, minute) == gets_flicker(farm, date, house, minute)

  prove every i in 0..rotors.size {
    has_pass(home.passes, i, minute) == falls_on(
      farm.turbines.value_at(i).tower(),
      house.place,
      light_of(sun.at(farm.location, date, minute)),
    )
  }
}

proof fn shaded_alike(farm: Farm, date: Date, house: House, home: Home) {
  require has_shadows_of(home, house, farm.turbines.values(), lights_of(farm, date))
  claim range_list(0, minutes_in_day).count(minute => is_in_shadow(home, minute))
    == shadow_at(farm, date, house)

  prove every minute in 0..minutes_in_day {
    is_in_shadow(home, minute) == gets_shadow(farm, date, house, minute)
  } by {
    minute_shaded_alike(farm, date, house, home, minute)
  }
}

proof fn minute_shaded_alike(farm: Farm, date: Date, house: House, home: Home, minute: Int) {
  require has_shadows_of(home, house, farm.turbines.values(), lights_of(farm, date))
  require 0 <= minute < minutes_in_day
  claim is_in_shadow(home, minute) == gets_shadow(farm, date, house, minute)

  light = light_of(sun.at(farm.location, date, minute))
  prove every i in 0..farm.turbines.size {
    has_pass(home.passes, i, minute)
      == falls_on(farm.turbines.value_at(i).tower(), house.place, light)
  }

  if home.passes.first_where(pass => pass.start <= minute < pass.end) is some(pass) {
    prove falls_on(farm.turbines[farm.turbines.key_at(pass.rotor)].tower(), house.place, light)
  }
}
