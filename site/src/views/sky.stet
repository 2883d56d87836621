// The colors of the ground and the sky, as the sun rises and sets.
data Shade { elevation: F64, red: F64, green: F64, blue: F64 }

fn shade(elevation: F64, red: F64, green: F64, blue: F64) -> Shade {
  Shade { elevation, red, green, blue }
}

const grounds: List<Shade> = [
  shade(-8.0, 38.0, 50.0, 74.0),
  shade(-1.0, 118.0, 112.0, 152.0),
  shade(3.0, 232.0, 192.0, 136.0),
  shade(9.0, 216.0, 214.0, 156.0),
  shade(22.0, 190.0, 216.0, 160.0),
]

const skies: List<Shade> = [
  shade(-5.0, 30.0, 34.0, 68.0),
  shade(0.0, 132.0, 70.0, 92.0),
  shade(4.0, 158.0, 96.0, 56.0),
  shade(12.0, 70.0, 104.0, 140.0),
  shade(30.0, 46.0, 108.0, 168.0),
]

pub fn sky_color(elevation: F64) -> (Int, Int, Int) { blend(skies, elevation) }

pub fn ground_color(elevation: F64) -> (Int, Int, Int) { blend(grounds, elevation) }

fn blend(shades: [Shade], elevation: F64) -> (Int, Int, Int) {
  next = shades.partition_point(it => it.elevation < elevation).clamp(1, shades.size - 1)
  (low, high) = (shades[next - 1], shades[next])
  part = ((elevation - low.elevation) / (high.elevation - low.elevation)).clamp(0.0, 1.0)
  (mix(low.red, high.red, part), mix(low.green, high.green, part), mix(low.blue, high.blue, part))
}

fn mix(from: F64, to: F64, part: F64) -> Int { (from + (to - from) * part).to_int_clamped(0, 255) }
