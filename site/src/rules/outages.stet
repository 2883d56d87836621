// One turbine's stops on all dates, as whoever runs it has to carry them out. Stops may touch, and
// one that begins before midnight may overlap one of the date before. Switching the turbine on at
// the end of one of those would undo the other, so they become one outage.
import time { Date, Year }
import ./farm { Farm }
import ./stops { clips_on }
import ./track { Clip, minutes_in_day }
import ./year { dates_in }

part proofs/outages

// Whether none, some or all of an outage's stops are locked.
pub type Locked = no | partly | yes

// The minutes count from the start of 1970, on the site's clock.
pub data Outage { start: Int, end: Int, locked: Locked } where start < end

pub spec fn midnight(date: Date) -> Int { date.day_number() * minutes_in_day }

// The turbine runs for at least a minute between one outage and the next.
pub spec fn are_in_turn(outages: [Outage]) -> Bool {
  every later in 0..outages.size {
    every earlier in 0..later { outages[earlier].end < outages[later].start }
  }
}

// Whether one outage lasts right through these minutes, and doesn't misstate their lock.
pub spec fn is_carried_out(outages: [Outage], start: Int, end: Int, locked: Locked) -> Bool {
  any outage in outages {
    outage.start <= start
      and end <= outage.end
      and (outage.locked == locked or outage.locked == :partly)
  }
}

pub spec fn is_unbroken(outages: [Outage], start: Int, end: Int) -> Bool {
  any outage in outages { outage.start <= start and end <= outage.end }
}

pub spec fn is_out(outages: [Outage], minute: Int) -> Bool {
  any outage in outages { outage.start <= minute < outage.end }
}

// Whether a stop of any date has the turbine off in this minute.
pub spec fn is_planned_minute(farm: Farm, id: Int, minute: Int) -> Bool {
  any date, _ in farm.stops {
    any clip in clips_on(farm.stops, date, id) { clip.start <= minute - midnight(date) < clip.end }
  }
}

pub fn of_turbine(farm: Farm, id: Int) -> List<Outage> {
  claim are_in_turn(result)

  // The turbine is never switched on in the middle of a stop.
  claim every date, _ in farm.stops {
    every clip in clips_on(farm.stops, date, id) {
      is_carried_out(
        result,
        midnight(date) + clip.start,
        midnight(date) + clip.end,
        if clip.is_locked { :yes } else { :no },
      )
    }
  }

  // Nor between stops that follow on, since the homes were promised that its rotor stays still.
  claim every start: Int {
    every end: Int {
      if start < end and every minute in start..end { is_planned_minute(farm, id, minute) } {
        is_unbroken(result, start, end)
      }
    }
  }

  // Nor is it off in a minute for which no stop was planned.
  claim every minute: Int {
    if is_out(result, minute) { is_planned_minute(farm, id, minute) }
  }

  joined = join(planned_for(farm, id).sorted_by(outage => outage.start))

  prove every start: Int {
    every end: Int {
      if start < end and every minute in start..end { is_out(joined, minute) } {
        is_unbroken(joined, start, end)
      }
    }
  } by {
    gaps_would_show(joined, start, end)
  }

  joined
}

// Whether a stop of one of this year's dates has the turbine off in this minute.
pub spec fn is_planned_minute_in(farm: Farm, id: Int, year: Year, minute: Int) -> Bool {
  any date: Date {
    date.year == year and any clip in clips_on(farm.stops, date, id) {
      clip.start <= minute - midnight(date) < clip.end
    }
  }
}

// Every date is within this many minutes of 1970.
const all_time = 5_000_000_000

pub spec fn minutes_planned_in(farm: Farm, id: Int, year: Year) -> Int {
  range_list(-all_time, all_time).count(minute => is_planned_minute_in(farm, id, year, minute))
}

// How long the stops of a year's dates have a turbine off. A minute that two share counts once.
pub fn minutes_in_year(farm: Farm, id: Int, year: Year) -> Int {
  claim result == minutes_planned_in(farm, id, year)

  joined = join(planned_in(farm, id, year).sorted_by(outage => outage.start))
  prove every minute: Int {
    is_out(joined, minute) == is_planned_minute_in(farm, id, year, minute)
  }

  prove every outage in joined { -all_time <= outage.start and outage.end <= all_time } by {
    prove is_out(joined, outage.start) and is_out(joined, outage.end - 1)
  }

  proof lengths_add_up(joined, joined.size)
  joined.sum(outage => outage.end - outage.start)
}

fn planned_in(farm: Farm, id: Int, year: Year) -> List<Outage> {
  claim every minute: Int {
    is_out(result, minute) == is_planned_minute_in(farm, id, year, minute)
  }

  var planned = List<Outage>()
  dates = dates_in(year)
  for done, date in dates {
    invariant every outage in planned {
      every minute in outage.start..outage.end { is_planned_minute_in(farm, id, year, minute) }
    }

    invariant every earlier in dates[..done] {
      every clip in clips_on(farm.stops, earlier, id) { planned.has(dated(earlier, clip)) }
    }

    planned += farm.track_on(date, id).clips.map(clip => dated(date, clip))
  }

  planned
}

// Outages have gaps between them, so minutes that follow on and are all out are in the same one.
proof fn gaps_would_show(outages: [Outage], start: Int, end: Int) {
  require are_in_turn(outages)
  claim if start < end and every minute in start..end { is_out(outages, minute) } {
    is_unbroken(outages, start, end)
  }

  decreases max(end - start, 0)

  if start + 1 < end { gaps_would_show(outages, start, end - 1) }
}

fn planned_for(farm: Farm, id: Int) -> List<Outage> {
  claim every date, _ in farm.stops {
    every clip in clips_on(farm.stops, date, id) { result.has(dated(date, clip)) }
  }

  claim every outage in result {
    every minute in outage.start..outage.end { is_planned_minute(farm, id, minute) }
  }

  var planned = List<Outage>()
  for date, _ in farm.stops {
    planned += farm.track_on(date, id).clips.map(clip => dated(date, clip))
  }

  planned
}

fn dated(date: Date, clip: Clip) -> Outage {
  from = Int(date.day_number()) * minutes_in_day
  locked: Locked = if clip.is_locked { :yes } else { :no }
  Outage { start: from + clip.start, end: from + clip.end, locked }
}

fn join(planned: [Outage]) -> List<Outage> {
  proved require every later in 0..planned.size {
    every earlier in 0..later { planned[earlier].start <= planned[later].start }
  }

  claim are_in_turn(result)
  claim every stop in planned { is_carried_out(result, stop.start, stop.end, stop.locked) }
  claim every minute: Int {
    if is_out(result, minute) { is_out(planned, minute) }
  }

  var joined = List<Outage>()
  for at, next in planned {
    // The stops come in order, so the next one can only meet the last outage.
    invariant every outage in joined {
      every stop in planned[at..] { outage.start <= stop.start }
    }

    if joined.last() is some(last) and next.start <= last.end {
      joined[joined.size - 1] = Outage {
        start: last.start,
        end: max(last.end, next.end),
        locked: if last.locked == next.locked { last.locked } else { :partly },
      }
    } else {
      joined.push(next)
    }
  }

  joined
}
