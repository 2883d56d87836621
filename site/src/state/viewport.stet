// The part of the plan that's in sight.
import extra/gestures { Motion, Placement }
import ../rules/camera
import ../rules/shadow { Point }
import ./editor

// In pixels to the meter.
pub const least_scale = 0.01
pub const most_scale = 4.0

pub var size = (900.0, 450.0)

// The plan fits these places until someone pans or zooms it. They aren't kept up to date, or it
// would shift under a piece that's being dragged.
var framed = editor.farm.places()
var moved: Placement? = none

pub live placement = @moved else camera.fit(@framed, @size.0, @size.1)
pub live middle = camera.place_under(@placement, @size.0 / 2.0, @size.1 / 2.0)

pub fn resize(width: F64, height: F64) { @size = (width, height) }

pub fn follow(motion: Motion) {
  var next = copy @placement
  next.follow(motion, min_scale: least_scale, max_scale: most_scale)
  @moved = next
}

pub fn zoom(scale: F64) { follow(Motion { x: @size.0 / 2.0, y: @size.1 / 2.0, scale }) }

// Puts a place in the middle, if it's out of sight.
pub fn bring_into_sight(place: Point) {
  (x, y) = camera.to_screen(@placement, place)
  if 0.0 <= x <= @size.0 and 0.0 <= y <= @size.1 { return }
  (middle_x, middle_y) = (@size.0 / 2.0, @size.1 / 2.0)
  follow(Motion { x: middle_x, y: middle_y, dx: middle_x - x, dy: middle_y - y })
}

// Stops the plan from fitting itself to its frame.
pub fn hold_still() { @moved = @placement }

pub fn show_all() {
  @framed = editor.farm.places()
  @moved = none
}
