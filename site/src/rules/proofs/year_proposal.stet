// Lemmas about what a year's new stops do to its figures, and to the other years'.
part of year_proposal

// Taking away the unlocked stops never gives up more energy.
proof fn fewer_stops_cost_less(before: Farm, after: Farm, year: Year) {
  require only_unlocked_differ_in(before, after, year) and is_all_locked(after, year)
  claim yearly_energy(after, year) <= yearly_energy(before, year)

  prove every id, _ in before.turbines {
    minutes_planned_in(after, id, year) <= minutes_planned_in(before, id, year)
  } by {
    prove every date: Date {
      date.year != year or every clip in clips_on(after.stops, date, id) {
        clips_on(before.stops, date, id).has(clip)
      }
    }

    prove every minute: Int {
      if is_planned_minute_in(after, id, year, minute) {
        is_planned_minute_in(before, id, year, minute)
      }
    }
  }
}

spec fn has_no_flicker(farm: Farm, date: Date) -> Bool {
  every _, house in farm.houses { flicker_at(farm, date, house) == 0 }
}

proof fn no_flicker_keeps_the_year(farm: Farm, year: Year) {
  require every date in dates_in(year) { has_no_flicker(farm, date) }
  claim keeps_year(farm, year)
}

proof fn other_years_stay(before: Farm, after: Farm, year: Year, other: Year, house: House) {
  require only_unlocked_differ_in(before, after, year) and other != year
  claim yearly_flicker(after, other, house) == yearly_flicker(before, other, house)

  prove every date in dates_in(other) {
    flicker_at(after, date, house) == flicker_at(before, date, house)
  } by {
    farm_rules.same_flicker(before, after, date, house)
  }
}
