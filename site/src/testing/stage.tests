// Pointing at the plan and the timeline, and reading what they show.
import test_tabs { BoundingBox, BrowserTab, css }

pub fn piece(name: Str) -> Text { css(".movable[aria-label='{name}']") }

pub fn middle(box: BoundingBox) -> (F64, F64) {
  (box.x + box.width / 2.0, box.y + box.height / 2.0)
}

// Where a piece stands on the screen.
pub fn foot_of(tab: BrowserTab, name: Str) -> (F64, F64) {
  middle(tab.bounding_box(css("[aria-label='{name}'] :is(.foot, .glow)")))
}

pub fn point_to(tab: BrowserTab, spot: (F64, F64)) {
  plan = tab.bounding_box(css("#plan"))
  tab.point_at(css("#plan"), spot.0 - plan.x, spot.1 - plan.y)
}

// Drags one piece onto another, and doesn't let go.
pub fn drag_piece(tab: BrowserTab, name: Str, onto: Str) {
  target = foot_of(tab, onto)
  point_to(tab, foot_of(tab, name))
  tab.pointer_down()
  point_to(tab, target)
}

pub fn pixels_to_the_meter(tab: BrowserTab) -> F64 {
  (foot_of(tab, "T4").0 - foot_of(tab, "T1").0) / 940.0
}

// These two take a spot in the window, which mustn't have been scrolled.
pub fn land(tab: BrowserTab, finger: Int, spot: (F64, F64)) {
  tab.finger_down(css(".app"), spot.0, spot.1, finger: finger)
}

pub fn slide(tab: BrowserTab, finger: Int, spot: (F64, F64), right: F64) {
  tab.finger_move(css(".app"), spot.0 + right, spot.1, finger: finger)
}

// Lands a finger on each spot in turn, moves each so far away from the other, and lifts them.
pub fn spread(tab: BrowserTab, first: (F64, F64), second: (F64, F64), pixels: F64) {
  land(tab, 1, first)
  land(tab, 2, second)
  slide(tab, 1, first, pixels.copysign(first.0 - second.0))
  slide(tab, 2, second, pixels.copysign(second.0 - first.0))
  for finger in [1, 2] { tab.finger_up(finger: finger) }
}

// The labels of a home's bands, such as "Flicker 08:29–08:52".
pub fn bands(tab: BrowserTab, home: Str) -> List<Text> {
  lane = "[aria-label='Flicker at {home}']"
  List.filled_by(
    tab.count(css("{lane} .band")),
    i => tab.attribute(css("{lane} .band:nth-of-type({i + 1})"), "aria-label") else "",
  )
}

// The labels of a turbine's clips, such as "T2 stop 08:24–08:57".
pub fn clips(tab: BrowserTab, turbine: Str) -> List<Text> {
  buttons = "[aria-label='Track of {turbine}'] button"
  List.filled_by(tab.count(css(buttons)), i => tab.name_of(css("{buttons}:nth-of-type({i + 1})")))
}

// Puts the pointer over a time in a lane.
pub fn point_at_time(tab: BrowserTab, lane: Str, minute: F64) {
  target = css("[aria-label='{lane}']")
  box = tab.bounding_box(target)
  (start, end) = (ruler_limit(tab, "min"), ruler_limit(tab, "max") + 1.0)
  tab.point_at(target, (minute - start) / (end - start) * box.width, box.height / 2.0)
}

pub fn ruler_limit(tab: BrowserTab, name: Str) -> F64 {
  tab.attribute("Time of day", name)?.to_float() else panic("the ruler has no limit")
}

// Drags along a turbine's track from one time to another, and doesn't let go.
pub fn begin_drag(tab: BrowserTab, turbine: Str, from: F64, to: F64) {
  point_at_time(tab, "Track of {turbine}", from)
  tab.pointer_down()
  point_at_time(tab, "Track of {turbine}", (from + to) / 2.0)
  point_at_time(tab, "Track of {turbine}", to)
}

pub fn drag(tab: BrowserTab, turbine: Str, from: F64, to: F64) {
  begin_drag(tab, turbine, from, to)
  tab.pointer_up()
}
