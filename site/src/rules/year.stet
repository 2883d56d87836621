// The dates of a calendar year. Every yearly figure, allowance and proposal goes by `dates_in`.
import time { Date, Year }

pub fn length(year: Int) -> Int {
  if Date.of(year, 2, 29) is none { 365 } else { 366 }
}

pub fn dates_in(year: Year) -> List<Date> {
  claim every date: Date { result.has(date) == (date.year == year) }
  claim every later in 0..result.size {
    every earlier in 0..later { result[earlier] < result[later] }
  }

  Date { year, month: 1, day: 1 }.through(Date { year, month: 12, day: 31 })
}

// January 1 is day 1.
pub fn date_of_day(year: Int, number: Int) -> Date {
  Date.of(year, 1, 1)?.plus_days(number.clamp(1, length(year)) - 1) else panic("no such year")
}
