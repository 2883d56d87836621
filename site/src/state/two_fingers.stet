// Two fingers never change the farm, and on the plan they zoom it.
//
// A pointer changes the farm by a drag, by a tap on the plan, or by a click. A second finger calls
// off the first two and begins neither, and the browser sends no click for either finger.
import browser
import page
import extra/gestures { Motion }
import ./editor

// All the pointers that are down on the plan. Any two pinch, but one alone only pans or taps if
// it's on the ground.
var on_plan = gestures.Pointers.new()
var on_ground = Set<Int>()
var may_tap = false

// This hears every press on the page, before whatever it lands on does.
pub fn watch(app: HTMLElement) {
  app.on_pointerdown(press => {
    if not joins_another(press) { return }
    editor.drop_draft()
    @may_tap = false
  }, capture: true)
}

// A finger is only primary if no other was down when it landed. So a third counts as a second, even
// once the first has lifted.
fn joins_another(press: browser.PointerEvent) -> Bool {
  press.pointer_type == "touch" and not press.is_primary
}

pub fn is_second(event: PointerEvent) -> Bool {
  browser.event_of(event.handle)?.as<browser.PointerEvent>() is some(press) and joins_another(press)
}

// A press on a piece or a button comes here too, since a second finger may yet make it a pinch.
pub fn press_plan(event: PointerEvent, is_on_ground: Bool = false) {
  if event.button != 0 { return }
  if not is_second(event) {
    (@on_plan, @on_ground, @may_tap) = (gestures.Pointers.new(), Set(), true)
  }

  if is_on_ground { @on_ground.add(event.id) }
  plan = page.rect("#plan") else return
  @on_plan.press(PointerEvent { ..event, x: event.client_x - plan.x, y: event.client_y - plan.y })
}

// Returns how the plan should pan or zoom, if at all.
pub fn move_on_plan(event: PointerEvent) -> Motion? {
  motion = try @on_plan.move(event)
  if motion.pointer_count > 1 or @on_ground.has(event.id) { motion } else { none }
}

// Returns whether that was a tap on the ground.
pub fn lift_from_plan(event: PointerEvent) -> Bool {
  @on_plan.lift(event) and @on_ground.has(event.id) and @may_tap
}

pub fn cancel_on_plan(event: PointerEvent) { @on_plan.cancel(event) }
