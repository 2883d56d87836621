// Turns one date of a farm into the rotors and homes that flicker.stet works on, and stores rotors'
// stops back in it. Both lists are in the farm's order.
import time { Date }
import ./farm { Farm, House, Turbine, have_same_stops_on, only_stops_differ }
import ./farm_rules {
  energy_given_up, flicker_at, gets_flicker, gets_shadow, is_within_allowances, shadow_at,
}
import ./flicker {
  Home, Pass, Rotor, disturbed_minutes, is_disturbed, is_in_shadow, keeps_allowances, price,
}
import ./shadow { Light, falls_on, light_of }
import ./stops { clips_on, keeps_locks }
import ./sun { Sun }
import ./track { minutes_in_day }

part proofs/day

pub spec fn are_rotors_of(farm: Farm, date: Date, rotors: [Rotor]) -> Bool {
  rotors.size == farm.turbines.size and every i, rotor in rotors {
    rotor.power == farm.turbines.value_at(i).model.power(farm.wind)
      and rotor.run_down == farm.turbines.value_at(i).run_down
      and rotor.track.clips == clips_on(farm.stops, date, farm.turbines.key_at(i))
  }
}

pub spec fn has_pass(passes: [Pass], rotor: Int, minute: Int) -> Bool {
  any pass in passes { pass.rotor == rotor and pass.start <= minute < pass.end }
}

// Whether a home has just the shadows that these turbines cast on this house.
pub spec fn has_shadows_of(
  home: Home,
  house: House,
  turbines: [Turbine],
  lights: [Light?],
) -> Bool {
  (every pass in home.passes { pass.rotor < turbines.size }) and every rotor, turbine in turbines {
    every minute, light in lights {
      has_pass(home.passes, rotor, minute) == falls_on(turbine.tower(), house.place, light)
    }
  }
}

pub spec fn is_home_of(home: Home, house: House, turbines: [Turbine], lights: [Light?]) -> Bool {
  home.allowance == house.allowance and has_shadows_of(home, house, turbines, lights)
}

pub spec fn lights_of(farm: Farm, date: Date) -> [Light?] {
  range_list(0, minutes_in_day).map(minute => light_of(sun.at(farm.location, date, minute)))
}

pub spec fn are_homes_of(farm: Farm, date: Date, homes: [Home]) -> Bool {
  homes.size == farm.houses.size and every i, home in homes {
    is_home_of(home, farm.houses.value_at(i), farm.turbines.values(), lights_of(farm, date))
  }
}

// `rotors_of` and `homes_of` are for the open date.
pub fn rotors_of(farm: Farm) -> List<Rotor> { rotors_on(farm, farm.date) }

pub fn rotors_on(farm: Farm, date: Date) -> List<Rotor> {
  claim are_rotors_of(farm, date, result)

  farm.turbines.map((id, turbine) => Rotor {
    power: turbine.model.power(farm.wind),
    run_down: turbine.run_down,
    track: farm.track_on(date, id),
  })
}

pub fn homes_of(farm: Farm) -> List<Home> { homes_on(farm, farm.date) }

pub fn homes_on(farm: Farm, date: Date) -> List<Home> {
  claim are_homes_of(farm, date, result)

  homes_from(farm.turbines.values(), farm.houses.values(), sun.path(farm.location, date))
}

// This takes just what shadows depend on, so a caller can keep its answer while the stops change.
pub fn homes_from(turbines: [Turbine], houses: [House], suns: [Sun]) -> List<Home> {
  claim result.size == houses.size
  claim every i, house in houses { is_home_of(result[i], house, turbines, suns.map(light_of)) }

  lights = suns.map(light_of)
  houses.map(house => home_of(turbines, house, lights))
}

fn home_of(turbines: [Turbine], house: House, lights: [Light?]) -> Home {
  claim is_home_of(result, house, turbines, lights)

  var passes = List<Pass>()
  for rotor, turbine in turbines {
    invariant every pass in passes { pass.rotor < rotor }
    invariant every done in 0..rotor {
      every minute, light in lights {
        has_pass(passes, done, minute) == falls_on(turbines[done].tower(), house.place, light)
      }
    }

    passes += turbine.tower()
      .crossings(house.place, lights)
      .map(((start, end)) => Pass { rotor, start, end })
  }

  Home { allowance: house.allowance, passes }
}

// A home's minutes of flicker on one date, with the stops and without.
pub data Tally { flicker: Int, unstopped: Int }

pub fn tallies_on(farm: Farm, date: Date) -> List<Tally> {
  claim result.size == farm.houses.size
  claim every i, tally in result {
    tally.flicker == flicker_at(farm, date, farm.houses.value_at(i))
      and tally.unstopped == shadow_at(farm, date, farm.houses.value_at(i))
  }

  (homes, rotors) = (homes_on(farm, date), rotors_on(farm, date))
  proof judged_alike(farm, date, homes, rotors)
  homes.map(home => Tally {
    flicker: home.flicker_minutes(rotors),
    unstopped: home.shaded_minutes(),
  })
}

pub fn store(edit farm: Farm, date: Date, rotors: [Rotor]) {
  proved require rotors.size == farm.turbines.size and every i, rotor in rotors {
    rotor.power == farm.turbines.value_at(i).model.power(farm.wind)
      and rotor.run_down == farm.turbines.value_at(i).run_down
      and rotor.track.clips.filter(clip => clip.is_locked)
        == clips_on(farm.stops, date, farm.turbines.key_at(i)).filter(clip => clip.is_locked)
  }

  claim keeps_locks(old farm.stops, farm.stops)
  claim only_stops_differ(old farm, farm)
  claim every other: Date { other == date or have_same_stops_on(old farm, farm, other) }
  claim are_rotors_of(farm, date, rotors)

  farm.set_tracks(date, rotors.map(rotor => rotor.track))
}
