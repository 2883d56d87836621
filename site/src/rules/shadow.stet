// Where a rotor's shadow falls. This is the usual worst case: the sky is clear, the ground is flat,
// nothing is in the way, and the rotor faces the sun.
import json { Json }
import ./sun { Sun }

// The plan reaches this far from its middle, in meters, each way.
pub const plan_reach = 20_000

pub type Meters = Int
  where -plan_reach <= it <= plan_reach, "Enter whole meters, up to 20,000 either way."

pub data Point { east: Meters, north: Meters }
pub Point is Json

// A lower sun is too dim to flicker, by the common planning guidelines.
pub const lowest_sun = 3.0

// A house is taken to be an upright disc that faces the sun, with this radius in meters.
const house_radius = 5.0

pub data Tower { place: Point, hub_height: F64, blade_length: F64 }

// Beyond ten rotor diameters, a blade covers too little of the sun to be noticed.
pub fn Tower.reach(self) -> F64 { 20.0 * @blade_length }

// Shadows point along (`east`, `north`), and a ray drops by `slope` for each meter that way.
pub data Light { east: F64, north: F64, slope: F64 }

// It's none while the sun is too low.
pub fn light_of(sun: Sun) -> Light? {
  if sun.elevation < lowest_sun { return none }
  azimuth = sun.azimuth.to_radians()
  Light { east: -azimuth.sin(), north: -azimuth.cos(), slope: sun.elevation.to_radians().tan() }
}

// The point of the plan that's nearest to these numbers.
pub fn Point.near(east: F64, north: F64) -> Point {
  Point {
    east: east.round().to_int_clamped(-plan_reach, plan_reach),
    north: north.round().to_int_clamped(-plan_reach, plan_reach),
  }
}

pub fn Point.moved(self, east: F64, north: F64) -> Point {
  Point.near(F64(@east) + east, F64(@north) + north)
}

pub fn Point.distance_to(self, other: Point) -> F64 {
  F64(other.east - @east).hypot(F64(other.north - @north))
}

// Whether the blades' shadow is on a house in this light. The proofs take this as given, and only
// tests say that the geometry is right.
pub spec fn falls_on(tower: Tower, house: Point, light: Light?) -> Bool {
  not (tower.place.distance_to(house) > tower.reach())
    and light is some(ray)
    and tower.shades(F64(house.east - tower.place.east), F64(house.north - tower.place.north), ray)
}

pub spec fn is_in_runs(found: [(Int, Int)], at: Int) -> Bool {
  any run in found { run.0 <= at < run.1 }
}

// The stretches of the day, each a start and an end, in which the blades' shadow is on a house.
// `lights` has the light of each minute.
pub fn Tower.crossings(self, house: Point, lights: [Light?]) -> List<(Int, Int)> {
  claim every minute, light in lights { is_in_runs(result, minute) == falls_on(self, house, light) }

  if @place.distance_to(house) > @reach() { return [] }
  (east, north) = (F64(house.east - @place.east), F64(house.north - @place.north))
  runs(lights.size, minute => lights[minute] is some(light) and @shades(east, north, light))
}

// Follows the ray from a house back toward the sun, and sees whether it meets the rotor's disc.
fn Tower.shades(self, east: F64, north: F64, light: Light) -> Bool {
  aside = east * light.north - north * light.east
  above = (east * light.east + north * light.north) * light.slope - @hub_height
  radius = @blade_length + house_radius
  aside * aside + above * above <= radius * radius
}

// The stretches of numbers below `count` that pass a test, each as a start and an end.
pub fn runs(count: Int, passes: pure fn(Int) -> Bool) -> List<(Int, Int)> {
  claim every at: Int { is_in_runs(result, at) == (0 <= at < count and passes(at)) }

  var found = List<(Int, Int)>()
  for at in 0..count {
    invariant every run in found { 0 <= run.0 < run.1 <= at }

    // The runs so far hold just the numbers that have passed.
    invariant every done in 0..at { is_in_runs(found, done) == passes(done) }

    if not passes(at) { continue }
    if found.last() is some((_, end)) and end == at {
      found[found.size - 1].1 = at + 1
    } else {
      found.push((at, at + 1))
    }
  }

  found
}
