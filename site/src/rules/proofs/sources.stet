// Lemmas about how the turbines' minutes make up a home's.
part of sources

proof fn flickers_in_a_crowd(farm: Farm, date: Date, house: House, minute: Int) {
  claim gets_flicker(farm, date, house, minute) == (crowd(farm, date, house, minute) > 0)

  prove gets_flicker(farm, date, house, minute)
    == any index in 0..farm.turbines.size { disturbs(farm, date, house, index, minute) }
}

// Counting by turbines comes to the same as counting by minutes.
proof fn date_adds_up(farm: Farm, date: Date, house: House) {
  claim range_list(0, farm.turbines.size).sum(index => flicker_from(farm, date, house, index))
    == flicker_at(farm, date, house) + repeats_on(farm, date, house)

  sum_by_rows_or_columns(
    range_list(0, farm.turbines.size),
    range_list(0, minutes_in_day),
    (index, minute) => Int(disturbs(farm, date, house, index, minute)),
    index => flicker_from(farm, date, house, index),
    minute => crowd(farm, date, house, minute),
  )
  crowds_add_up(farm, date, house, minutes_in_day)
}

proof fn crowds_add_up(farm: Farm, date: Date, house: House, to: Int) {
  claim range_list(0, to).sum(minute => crowd(farm, date, house, minute))
    == range_list(0, to).count(minute => gets_flicker(farm, date, house, minute))
      + range_list(0, to).sum(minute => max(crowd(farm, date, house, minute) - 1, 0))
  decreases max(to, 0)

  if to > 0 {
    crowds_add_up(farm, date, house, to - 1)
    flickers_in_a_crowd(farm, date, house, to - 1)
  }
}

proof fn is_part_of_the_whole(farm: Farm, date: Date, house: House, index: Int) {
  claim 0 <= flicker_from(farm, date, house, index) <= flicker_at(farm, date, house)
  claim reaches_on(farm, date, house, index) or flicker_from(farm, date, house, index) == 0

  prove every minute in 0..minutes_in_day {
    if disturbs(farm, date, house, index, minute) { gets_flicker(farm, date, house, minute) }
  }
}

proof fn sources_add_up(farm: Farm, date: Date, house: House, turbines: [Source]) {
  require turbines.size == farm.turbines.size
  require every index, source in turbines { is_source_on(farm, date, house, index, source) }
  claim turbines.sum(source => source.minutes)
    == flicker_at(farm, date, house) + repeats_on(farm, date, house)
  claim repeats_on(farm, date, house) >= 0
  claim every index, source in turbines {
    0 <= source.minutes <= flicker_at(farm, date, house) and (source.reaches or source.minutes == 0)
  } by {
    is_part_of_the_whole(farm, date, house, index)
  }

  date_adds_up(farm, date, house)
  prove turbines.sum(source => source.minutes)
    == range_list(0, farm.turbines.size).sum(index => flicker_from(farm, date, house, index))
}

// A home that has only one turbine's passes gets just that turbine's flicker.
proof fn judged_alone(
  farm: Farm,
  date: Date,
  house: House,
  index: Size,
  alone: Home,
  rotors: [Rotor],
) {
  require day.are_rotors_of(farm, date, rotors) and index < rotors.size
  require every pass in alone.passes { pass.rotor == index }
  require every minute in 0..minutes_in_day {
    is_in_shadow(alone, minute) == shades(farm, date, house, index, minute)
  }

  claim disturbed_minutes(alone, rotors) == flicker_from(farm, date, house, index)
  claim alone.passes.is_empty() == not reaches_on(farm, date, house, index)

  prove every minute in 0..minutes_in_day {
    is_disturbed(alone, rotors, minute) == disturbs(farm, date, house, index, minute)
  }

  if alone.passes.first() is some(pass) { prove is_in_shadow(alone, pass.start) }
}

spec fn is_sum_of(days: [Sources], index: Int, source: Source) -> Bool {
  (every one in days { 0 <= index < one.turbines.size })
    and source.reaches == (any one in days { one.turbines[index].reaches })
    and source.minutes == days.sum(one => one.turbines[index].minutes)
}

spec fn minutes_at(turbines: [Source], index: Int) -> Int { turbines.get(index)?.minutes else 0 }

// If each date adds up, so does their sum.
proof fn days_add_up(days: [Sources], turbines: [Source]) {
  require every one in days { one.turbines.size == turbines.size and adds_up(one) }
  require every index, source in turbines { is_sum_of(days, index, source) }
  claim turbines.sum(source => source.minutes)
    == days.sum(one => one.total) + days.sum(one => one.overlap)
  claim days.sum(one => one.overlap) >= 0
  claim every index, source in turbines {
    0 <= source.minutes <= days.sum(one => one.total) and (source.reaches or source.minutes == 0)
  } by {
    sum_le(days, one => one.turbines[index].minutes, one => one.total)
  }

  sum_by_rows_or_columns(
    range_list(0, turbines.size),
    days,
    (index, one) => minutes_at(one.turbines, index),
    index => minutes_at(turbines, index),
    one => one.total + one.overlap,
  )
}

proof fn days_are_the_year(farm: Farm, year: Year, house: House, days: [Sources]) {
  require are_days_of(farm, year, house, days)
  claim days.sum(one => one.total) == yearly_flicker(farm, year, house)
  claim days.sum(one => one.overlap) == dates_in(year).sum(date => repeats_on(farm, date, house))
}
