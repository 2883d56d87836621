// How times and amounts are written.
import ./sun { ClockOffset }
import ./track { minutes_in_day }

// The day's end is 24:00, and a time before its start is the evening before's.
pub fn clock(minute: Int) -> Text {
  since_midnight = if minute < 0 { minute + minutes_in_day } else { minute }
  "{(since_midnight / 60).zero_pad(2)}:{(since_midnight % 60).zero_pad(2)}"
}

pub fn times(start: Int, end: Int) -> Text { "{clock(start)}–{clock(end)}" }

expect [0, 548, 1440, -3].map(clock) == ["00:00", "09:08", "24:00", "23:57"]

// Names a clock by its offset, to the nearest minute.
pub fn utc_offset(hours: ClockOffset) -> Text {
  minutes = (hours * 60.0).round().to_int() else panic("an offset is a few hours")
  sign = if minutes < 0 { "-" } else { "+" }
  "UTC{sign}{clock(minutes.abs())}"
}

expect [0.0, 5.75, -3.5, 14.0].map(hours => utc_offset(hours))
  == ["UTC+00:00", "UTC+05:45", "UTC-03:30", "UTC+14:00"]

expect [-0.5, -0.001, 5.33, -1.999].map(hours => utc_offset(hours))
  == ["UTC-00:30", "UTC+00:00", "UTC+05:20", "UTC-02:00"]

// Writes kilowatt-minutes as kilowatt-hours, to the nearest one.
pub fn energy(kilowatt_minutes: Int) -> Text {
  "{((kilowatt_minutes + 30) / 60).with_commas()} kWh"
}

expect [0, 29, 30, 301_320].map(energy) == ["0 kWh", "0 kWh", "1 kWh", "5,022 kWh"]

pub fn hours_and_minutes(minutes: Int) -> Text {
  "{(minutes / 60).with_commas()} h {minutes % 60} min"
}

pub fn over_by(minutes: Int) -> Text {
  if minutes < 60 { "{minutes} min over" } else { "{hours_and_minutes(minutes)} over" }
}

expect [0, 1800, 4559].map(hours_and_minutes) == ["0 h 0 min", "30 h 0 min", "75 h 59 min"]
expect [59, 60].map(over_by) == ["59 min over", "1 h 0 min over"]

pub fn planned_over(count: Int) -> Text {
  match count {
    0 => "No planned date is over an allowance"
    1 => "1 planned date is over an allowance"
    else => "{count.with_commas()} planned dates are over an allowance"
  }
}

pub fn unplanned_over(count: Int) -> Text {
  match count {
    0 => "No date without stops is over"
    1 => "1 date with no stops is over"
    else => "{count.with_commas()} dates with no stops are over"
  }
}

pub fn yearly_over(count: Int) -> Text {
  match count {
    0 => "No home is over a yearly allowance"
    1 => "1 home is over a yearly allowance"
    else => "{count.with_commas()} homes are over a yearly allowance"
  }
}
