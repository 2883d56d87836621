// The minute of the day that the plan shows, and the part of the day that the timeline shows.
import ../rules/span { Span }
import ./editor

// In minutes for each second. Playback hurries through the hours when no shadow is near a home.
const slow_speed = 8.0
const fast_speed = 70.0

// The example opens on the afternoon, while three homes are in shadow at once.
var wanted_minute = 15 * 60 + 48
var zoomed: Span? = none
pub var is_playing = false

pub live whole_day = span.of_day(editor.suns, editor.saved_clips)

pub live shown = if @zoomed is some(part) {
  @whole_day.part(part.start, part.minutes())
} else {
  @whole_day
}

pub live minute = @wanted_minute.clamp(max(@whole_day.start, 0), @whole_day.end - 1)
pub live sun = editor.suns[@minute]

// Moves the playhead, and pauses it, since someone has taken hold of it.
pub fn scrub(minute: Int) {
  @is_playing = false
  @wanted_minute = minute
}

// Scrubs to a minute that may be out of sight.
pub fn jump(minute: Int) {
  scrub(minute)
  keep_in_sight()
}

fn keep_in_sight() {
  if not (@shown.start <= @minute < @shown.end) { pan_to(@minute - @shown.minutes() / 4) }
}

pub fn pan_to(start: Int) { show(start, @shown.minutes()) }

// Whatever is at the time `fixed` stays where it is on the screen.
pub fn zoom(factor: F64, fixed: F64) {
  minutes = max((F64(@shown.minutes()) / factor).round(), F64(span.shortest))
  start = fixed - minutes * @shown.percent(fixed) / 100.0
  show(start.round().to_int_clamped(), minutes.to_int_clamped())
}

// Zooms, and puts the playhead in the middle.
pub fn zoom_at_playhead(factor: F64) {
  zoom(factor, F64(@minute))
  pan_to(@minute - @shown.minutes() / 2)
}

fn show(start: Int, minutes: Int) {
  part = @whole_day.part(start, minutes)
  @zoomed = if part == @whole_day { none } else { part }
}

pub fn play_or_pause() {
  if not @is_playing and @minute == @whole_day.end - 1 { jump(@whole_day.start) }
  @is_playing = not @is_playing
}

task play {
  run while @is_playing

  var last_frame = await Window.next_frame(), due = 0.0
  while @minute < @whole_day.end - 1 {
    now = await Window.next_frame()
    due += min(now - last_frame, 100.0) / 1000.0 * speed()
    last_frame = now
    @wanted_minute = @minute + due.floor().to_int_clamped()
    due -= due.floor()
    keep_in_sight()
  }

  @is_playing = false
}

fn speed() -> F64 {
  now = @minute
  is_near = editor.homes.any(home => home.passes.any(pass => pass.start - 10 <= now < pass.end + 4))
  if is_near { slow_speed } else { fast_speed }
}
