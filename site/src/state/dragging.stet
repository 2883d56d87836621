// Dragging a piece or a stop. A drag shows a draft of the farm, which is only saved when its own
// pointer is lifted.
import ./editor
import ./two_fingers

// A press that moves by fewer pixels than this is a click, and not a drag.
const click_slack = 3.0

// Where in the window the latest drag began.
data Press { pointer: Int, x: F64, y: F64, has_moved: Bool = false }

var press: Press? = none

// It lasts as long as its draft, which any other change to the farm drops.
pub live is_under_way = editor.has_draft

// Returns false if this press can't drag anything.
pub fn begin(event: PointerEvent) -> Bool {
  if event.button != 0 or two_fingers.is_second(event) { return false }
  editor.begin_draft()
  @press = Press { pointer: event.id, x: event.client_x, y: event.client_y }
  true
}

// This turns false if a drag is called off, so that the rest of it does nothing.
pub fn is_by(event: PointerEvent) -> Bool { @is_under_way and @press?.pointer == event.id }

// Returns how many pixels this pointer has dragged, to the right and down. It's none if it isn't
// dragging, or while its press may still be a click.
pub fn follow(event: PointerEvent, only_sideways: Bool = false) -> (F64, F64)? {
  if not is_by(event) { return none }
  began = try @press
  right = event.client_x - began.x
  down = if only_sideways { 0.0 } else { event.client_y - began.y }
  if not began.has_moved and right.hypot(down) < click_slack { return none }
  @press = Press { ..began, has_moved: true }
  (right, down)
}

// Saves what this pointer has dragged. Returns true if its press was only a click.
pub fn finish(event: PointerEvent) -> ignorable Bool {
  if not is_by(event) { return false }
  editor.keep_draft()
  @press?.has_moved == false
}

pub fn cancel() { editor.drop_draft() }

// A button that's let go in another window may never be reported.
task cancel_on_leaving {
  loop {
    await Window.wait_for(["blur"])
    cancel()
  }
}
