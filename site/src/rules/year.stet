// How much flicker a layout gives through the year, if no turbine ever stops.
import time { Date, Year }
import ./day
import ./farm { House, Turbine }
import ./sun { Location }

// Shadows shift slowly, so only the middle day of each five is worked out.
pub const days_per_sample = 5
pub const sample_count = 73

// Both are minutes, added up over the homes. `over` is the part that's beyond their allowances.
pub data Sample { shaded: Int, over: Int }

pub fn length(year: Int) -> Int {
  if Date.of(year, 2, 29) is none { 365 } else { 366 }
}

pub fn dates_in(year: Year) -> List<Date> {
  claim every date: Date { result.has(date) == (date.year == year) }
  claim every later in 0..result.size {
    every earlier in 0..later { result[earlier] < result[later] }
  }

  Date { year, month: 1, day: 1 }.through(Date { year, month: 12, day: 31 })
}

// January 1 is day 1.
pub fn date_of_day(year: Int, number: Int) -> Date {
  Date.of(year, 1, 1)?.plus_days(number.clamp(1, length(year)) - 1) else panic("no such year")
}

pub fn sample(
  location: Location,
  turbines: [Turbine],
  houses: [House],
  year: Int,
  index: Int,
) -> Sample {
  date = date_of_day(year, index * days_per_sample + 3)
  var total = Sample { shaded: 0, over: 0 }
  for home in day.homes_of(turbines, houses, sun.path(location, date)) {
    minutes = home.shaded_minutes()
    total.shaded += minutes
    total.over += max(minutes - home.allowance, 0)
  }

  total
}
