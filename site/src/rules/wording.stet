// How times and amounts are written.
import ./track { minutes_in_day }

// The day's end is 24:00, and a time before its start is the evening before's.
pub fn clock(minute: Int) -> Text {
  since_midnight = if minute < 0 { minute + minutes_in_day } else { minute }
  "{(since_midnight / 60).zero_pad(2)}:{(since_midnight % 60).zero_pad(2)}"
}

pub fn times(start: Int, end: Int) -> Text { "{clock(start)}–{clock(end)}" }

expect [0, 548, 1440, -3].map(clock) == ["00:00", "09:08", "24:00", "23:57"]

// Writes kilowatt-minutes as kilowatt-hours, to the nearest one.
pub fn energy(kilowatt_minutes: Int) -> Text {
  "{((kilowatt_minutes + 30) / 60).with_commas()} kWh"
}

expect [0, 29, 30, 301_320].map(energy) == ["0 kWh", "0 kWh", "1 kWh", "5,022 kWh"]
