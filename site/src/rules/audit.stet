// Which of a farm's planned dates have a home over its allowance.
import time { Date }
import ./day { flicker_at, is_within_allowances, judged_alike }
import ./farm { Farm }
import ./flicker { disturbed_minutes }
import ./stops { clips_on }

// `excess` has the minutes by which each home is over, by its house's id.
pub data OverDate { date: Date, excess: Map<Int, Int> }

// A date with no stops isn't judged.
pub spec fn has_stops(farm: Farm, date: Date) -> Bool {
  any id, _ in farm.turbines { clips_on(farm.stops, date, id).size > 0 }
}

// Whether these are just the homes that are over on this date, each by just so much.
pub spec fn is_excess_of(farm: Farm, date: Date, excess: Map<Int, Int>) -> Bool {
  (every id, minutes in excess { farm.houses.has(id) and minutes > 0 })
    and every id, house in farm.houses {
      (excess.get(id) else 0) == max(flicker_at(farm, date, house) - house.allowance, 0)
    }
}

// It keeps the farm that it judged, so that it can't be taken for another's.
pub type Audit { pub readonly farm: Farm, pub readonly over: List<OverDate> }
  claim every date: Date {
    (any entry in @over { entry.date == date })
      == (has_stops(@farm, date) and not is_within_allowances(@farm, date))
  }
  claim every entry in @over { is_excess_of(@farm, entry.date, entry.excess) }
  // The earliest comes first, and none comes twice.
  claim every later in 0..@over.size {
    every earlier in 0..later { @over[earlier].date < @over[later].date }
  }

pub fn Audit.new(farm: Farm) -> Audit {
  claim identical(result.farm, farm)

  var over = List<OverDate>()
  dates = planned_dates(farm)
  for done, date in dates {
    invariant every entry in over {
      dates[..done].has(entry.date)
        and not is_within_allowances(farm, entry.date)
        and is_excess_of(farm, entry.date, entry.excess)
    }

    invariant every judged in dates[..done] {
      is_within_allowances(farm, judged) or any entry in over { entry.date == judged }
    }

    excess = excess_on(farm, date)
    if not excess.is_empty() { over.push(OverDate { date, excess }) }
  }

  Audit { farm, over }
}

fn planned_dates(farm: Farm) -> List<Date> {
  claim every date: Date { result.has(date) == has_stops(farm, date) }
  claim every later in 0..result.size {
    every earlier in 0..later { result[earlier] < result[later] }
  }

  // A file may have a date whose tracks are all empty.
  farm.stops.keys()
    .filter(date => farm.turbines.any((id, _) => not farm.track_on(date, id).clips.is_empty()))
    .sorted()
}

fn excess_on(farm: Farm, date: Date) -> Map<Int, Int> {
  claim is_excess_of(farm, date, result)
  claim result.is_empty() == is_within_allowances(farm, date)

  (homes, rotors) = (day.homes_on(farm, date), day.rotors_on(farm, date))
  proof judged_alike(farm, date, homes, rotors)
  var excess = Map<Int, Int>()
  for index, home in homes {
    invariant every id, minutes in excess { farm.houses.has(id) and minutes > 0 }
    invariant every i in 0..homes.size {
      (excess.get(farm.houses.key_at(i)) else 0)
        == if i < index {
          max(disturbed_minutes(homes[i], rotors) - homes[i].allowance, 0)
        } else {
          0
        }
    }

    minutes = home.flicker_minutes(rotors) - home.allowance
    if minutes > 0 { excess[farm.houses.key_at(index)] = minutes }
  }

  excess
}
