// How the plan is laid on the screen. A placement's scale is in pixels to the meter, and north is
// up.
import extra/gestures { Placement }
import ./shadow { Point }

// Even an empty plan shows this many meters, which leaves room for a turbine's shadows.
const least_width = 2000.0
const least_height = 675.0

// Pixels that are left free for the labels.
const margin = 56.0

// Shows all of these places, in the middle of a frame of this size.
pub fn fit(places: [Point], width: F64, height: F64) -> Placement {
  (middle_east, span_east) = middle_and_span(places.map(place => F64(place.east)))
  (middle_north, span_north) = middle_and_span(places.map(place => F64(place.north)))
  scale =
    min(room(width) / max(span_east, least_width), room(height) / max(span_north, least_height))
  Placement { x: width / 2.0 - middle_east * scale, y: height / 2.0 + middle_north * scale, scale }
}

fn room(pixels: F64) -> F64 { max(pixels - 2.0 * margin, margin) }

fn middle_and_span(values: [F64]) -> (F64, F64) {
  (low, high) = (values.min() else 0.0, values.max() else 0.0)
  ((low + high) / 2.0, high - low)
}

pub fn to_screen(camera: Placement, place: Point) -> (F64, F64) {
  (camera.x + F64(place.east) * camera.scale, camera.y - F64(place.north) * camera.scale)
}

// A round number of meters for a scale bar, which is at most 120 pixels long.
pub fn bar_meters(camera: Placement) -> Int {
  [10_000, 5000, 2000, 1000, 500, 200, 100, 50].first_where(
    meters => F64(meters) * camera.scale <= 120.0
  ) else 20
}

pub fn place_under(camera: Placement, x: F64, y: F64) -> Point {
  (east, south) = camera.point_under(x, y)
  Point.near(east, -south)
}
