// The bars of the year's chart: how much flicker a layout gives, if no turbine ever stops.
import ./day
import ./farm { House, Turbine }
import ./sun { Location }
import ./year

// Shadows shift slowly, so only the middle day of each five is worked out.
pub const days_per_sample = 5
pub const sample_count = 73

// Both are minutes, added up over the homes. `over` is the part that's beyond their allowances.
pub data Sample { shaded: Int, over: Int }

pub fn sample(
  location: Location,
  turbines: [Turbine],
  houses: [House],
  in_year: Int,
  index: Int,
) -> Sample {
  date = year.date_of_day(in_year, index * days_per_sample + 3)
  var total = Sample { shaded: 0, over: 0 }
  for home in day.homes_from(turbines, houses, sun.path(location, date)) {
    minutes = home.shaded_minutes()
    total.shaded += minutes
    total.over += max(minutes - home.allowance, 0)
  }

  total
}
