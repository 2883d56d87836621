// The brief's rules for a farm as it's stored, with no rotors, passes or indexes. None of this
// runs. The claims about a farm are stated in it, and day.stet is proved to agree with it.
import time { Date }
import ./farm { Farm, House, have_same_stops_on, only_stops_differ }
import ./shadow { falls_on, light_of }
import ./stops { clips_on }
import ./sun
import ./track { minutes_in_day }

// A house gets flicker if some turbine shades it, and was switched on at any time during its last
// run-down.
pub spec fn gets_flicker(farm: Farm, date: Date, house: House, minute: Int) -> Bool {
  any id, turbine in farm.turbines {
    falls_on(turbine.tower(), house.place, light_of(sun.at(farm.location, date, minute)))
      and any earlier in minute - turbine.run_down..=minute {
        every clip in clips_on(farm.stops, date, id) { earlier < clip.start or clip.end <= earlier }
      }
  }
}

pub spec fn flicker_at(farm: Farm, date: Date, house: House) -> Int {
  range_list(0, minutes_in_day).count(minute => gets_flicker(farm, date, house, minute))
}

pub spec fn gets_shadow(farm: Farm, date: Date, house: House, minute: Int) -> Bool {
  any _, turbine in farm.turbines {
    falls_on(turbine.tower(), house.place, light_of(sun.at(farm.location, date, minute)))
  }
}

// The flicker that a house would get if no turbine ever stopped.
pub spec fn shadow_at(farm: Farm, date: Date, house: House) -> Int {
  range_list(0, minutes_in_day).count(minute => gets_shadow(farm, date, house, minute))
}

pub spec fn is_within_allowances(farm: Farm, date: Date) -> Bool {
  every _, house in farm.houses { flicker_at(farm, date, house) <= house.allowance }
}

// In kilowatt-minutes.
pub spec fn energy_given_up(farm: Farm, date: Date) -> Int {
  farm.turbines.entry_list().sum(
    entry => entry.value.model.power(farm.wind)
      * clips_on(farm.stops, date, entry.key).sum(clip => clip.end - clip.start)
  )
}

// A date's flicker doesn't depend on the other dates' stops.
pub proof fn same_flicker(before: Farm, after: Farm, date: Date, house: House) {
  require only_stops_differ(before, after) and have_same_stops_on(before, after, date)
  claim flicker_at(after, date, house) == flicker_at(before, date, house)

  prove every minute in 0..minutes_in_day {
    gets_flicker(after, date, house, minute) == gets_flicker(before, date, house, minute)
  }
}
