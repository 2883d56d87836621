// Lemmas that carry a fact about rotors and homes over to the farm that they came from.
part of day

// Judging the rotors and homes comes to the same as judging the farm.
pub proof fn judged_alike(farm: Farm, date: Date, homes: [Home], rotors: [Rotor]) {
  require are_homes_of(farm, date, homes) and are_rotors_of(farm, date, rotors)
  claim every i, home in homes {
    disturbed_minutes(home, rotors) == flicker_at(farm, date, farm.houses.value_at(i))
  }

  claim keeps_allowances(homes, rotors) == is_within_allowances(farm, date)
  claim rotors.sum(price) == energy_given_up(farm, date)

  prove every i, home in homes {
    disturbed_minutes(home, rotors) == flicker_at(farm, date, farm.houses.value_at(i))
  } by {
    house = farm.houses.value_at(i)
    prove every minute in 0..minutes_in_day {
      is_disturbed(home, rotors, minute) == gets_flicker(farm, date, house, minute)
    } by {
      minute_judged_alike(farm, date, house, home, rotors, minute)
    }
  }
}

proof fn minute_judged_alike(
  farm: Farm,
  date: Date,
  house: House,
  home: Home,
  rotors: [Rotor],
  minute: Int,
) {
  require is_home_of(home, house, farm.turbines.values(), lights_of(farm, date))
    and are_rotors_of(farm, date, rotors)
  require 0 <= minute < minutes_in_day
  claim is_disturbed(home, rotors, minute) == gets_flicker(farm, date, house, minute)

  prove every i in 0..rotors.size {
    has_pass(home.passes, i, minute) == falls_on(
      farm.turbines.value_at(i).tower(),
      house.place,
      light_of(sun.at(farm.location, date, minute)),
    )
  }
}
