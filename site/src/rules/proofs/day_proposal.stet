// Lemmas about what a date's new stops do to its limits, and to the years' figures.
part of day_proposal

proof fn limits_judged_alike(before: Farm, after: Farm, homes: [Home], rotors: [Rotor]) {
  require only_stops_differ(before, after)
  require are_limited_homes_of(before, homes) and are_rotors_of(after, before.date, rotors)
  claim keeps_allowances(homes, rotors) == keeps_limits(before, after)
  claim rotors.sum(price) == energy_given_up(after, before.date)

  prove every i, home in homes {
    disturbed_minutes(home, rotors) == flicker_at(after, before.date, before.houses.value_at(i))
  } by {
    day.home_judged_alike(after, before.date, before.houses.value_at(i), home, rotors)
  }
}

proof fn only_open_date_counts(before: Farm, after: Farm, year: Year, house: House) {
  require only_open_stops_differ(before, after)
  claim yearly_flicker(after, year, house) - yearly_flicker(before, year, house)
    == if year == before.date.year {
      flicker_at(after, before.date, house) - flicker_at(before, before.date, house)
    } else {
      0
    }

  dates = dates_in(year)
  prove every date in dates {
    date == before.date or flicker_at(after, date, house) == flicker_at(before, date, house)
  } by {
    if date != before.date { farm_rules.same_flicker(before, after, date, house) }
  }

  if dates.find(before.date) is some(at) {
    sum_differs_at(
      dates,
      at,
      date => flicker_at(after, date, house),
      date => flicker_at(before, date, house),
    )
  }
}

proof fn limits_keep_the_years(before: Farm, after: Farm) {
  require only_open_stops_differ(before, after) and keeps_limits(before, after)
  claim is_within_allowances(after, before.date)
  claim every year: Year {
    every _, house in after.houses {
      yearly_excess(after, year, house) <= yearly_excess(before, year, house)
    }
  } by {
    only_open_date_counts(before, after, year, house)
  }
}
