// The part of the day that the timeline shows.
import ./sun { Sun }
import ./track { Clip, earliest_minute, minutes_in_day }

// The timeline zooms in until it shows this many minutes.
pub const shortest = 30

// The twilight that's shown before sunrise and after sunset, in minutes.
const twilight = 20

pub data Span { start: Int, end: Int } where earliest_minute <= start < end <= minutes_in_day

pub fn Span.minutes(self) -> Int { @end - @start }

// The daylight, and any clips that lie outside it.
pub fn of_day(suns: [Sun], clips: [Clip]) -> Span {
  claim every clip in clips { result.start <= clip.start and clip.end <= result.end }

  (sunrise, sunset) = sun.daylight(suns) else (0, minutes_in_day - 1)
  var start = max(sunrise - twilight, 0), end = min(sunset + 1 + twilight, minutes_in_day)
  for clip in clips {
    start = min(start, clip.start)
    end = max(end, clip.end)
  }

  Span { start, end }
}

// The part of this span that's as near as can be to the one that's asked for.
pub fn Span.part(self, start: Int, minutes: Int) -> Span {
  claim @start <= result.start and result.end <= @end

  length = min(max(minutes, shortest), @minutes())
  first = start.clamp(@start, @end - length)
  Span { start: first, end: first + length }
}

// How far along the span a time is, from 0 to 100.
pub fn Span.percent(self, time: F64) -> F64 { (time - F64(@start)) * 100.0 / F64(@minutes()) }

// The time that's this fraction of the way along, or else the nearer end.
pub fn Span.time_at(self, fraction: F64) -> F64 {
  F64(@start) + fraction.clamp(0.0, 1.0) * F64(@minutes())
}

// Round times to label, of which there are no more than `most`, if that can be done.
pub fn Span.ticks(self, most: Int) -> List<Int> {
  step = [5, 10, 15, 30, 60, 120, 180].first_where(it => @minutes() <= it * most) else 360
  first = (@start + 1).ceil_div(step)
  List.filled_by(max(@end.ceil_div(step) - first, 0), i => (first + i) * step)
}
