// What the timeline's rows have in common.
import ../state/playhead

// A row has a heading on the left, and then a lane in which time runs from left to right.
pub view Row(heading: view(), children: view(), ...div) {
  <div class="timeline-row" ...>
    <div class="heading">heading()</div>
    children()
  </div>
}

// Something that lies over some minutes of a lane.
pub view Stretch(start: Int, end: Int, ...div) {
  <div
    class="stretch"
    style.left="{left_of(start)}%"
    style.width="{left_of(end) - left_of(start)}%"
    ...
  ></div>
}

// How far across a lane a minute begins, in percent.
pub fn left_of(minute: Int) -> F64 { playhead.shown.percent(F64(minute)) }

// The time that's under the pointer, for an event of a lane.
pub fn time_under(event: PointerEvent) -> F64 {
  playhead.shown.time_at(event.x / max(event.width, 1.0))
}

pub fn scrub_to(event: PointerEvent) {
  playhead.scrub(min(time_under(event).floor().to_int_clamped(), playhead.shown.end - 1))
}
