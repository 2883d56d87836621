// How times and amounts are written.
import ./track { minutes_in_day }

// The day's end is 24:00, and a time before its start is the evening before's.
pub fn clock(minute: Int) -> Text {
  since_midnight = if minute < 0 { minute + minutes_in_day } else { minute }
  "{(since_midnight / 60).zero_pad(2)}:{(since_midnight % 60).zero_pad(2)}"
}

pub fn times(start: Int, end: Int) -> Text { "{clock(start)}–{clock(end)}" }

expect [0, 548, 1440, -3].map(clock) == ["00:00", "09:08", "24:00", "23:57"]
