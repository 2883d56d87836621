// Where the sun is, by the Astronomical Almanac's short formulas.
import json { Json }
import time { Date }
import ./track { minutes_in_day }

pub type Latitude = F64 where -90.0 <= it <= 90.0, "Enter degrees north, from -90 to 90."
pub type Longitude = F64 where -180.0 <= it <= 180.0, "Enter degrees east, from -180 to 180."
pub type ClockOffset = F64 where -12.0 <= it <= 14.0, "Enter hours, from -12 to 14."

// `clock_offset` is the hours by which the farm's clocks are ahead of UTC.
pub data Location { latitude: Latitude, longitude: Longitude, clock_offset: ClockOffset }
pub Location is Json

// Both are in degrees. The azimuth goes clockwise from north.
pub data Sun { azimuth: F64, elevation: F64 }

// The days from 1970 to noon on January 1, 2000, which the formulas count from.
const epoch = 10_957.5

// The sun in the middle of a minute of the farm's clock.
pub fn at(location: Location, date: Date, minute: Int) -> Sun {
  hours = (F64(minute) + 0.5) / 60.0 - location.clock_offset
  days = F64(date.day_number()) - epoch + hours / 24.0
  (right_ascension, declination) = among_the_stars(days)
  hour_angle = angle(280.46061837 + 360.98564736629 * days + location.longitude) - right_ascension
  latitude = location.latitude.to_radians()

  overhead = declination.cos() * hour_angle.cos()
  east = -declination.cos() * hour_angle.sin()
  north = declination.sin() * latitude.cos() - overhead * latitude.sin()
  up = declination.sin() * latitude.sin() + overhead * latitude.cos()
  Sun {
    azimuth: east.atan2(north).to_degrees().floor_mod(360.0),
    elevation: refracted(up.atan2(east.hypot(north)).to_degrees()),
  }
}

// The sun in each minute of a day.
pub fn path(location: Location, date: Date) -> List<Sun> {
  claim result.size == minutes_in_day
  claim every minute, sun in result { identical(sun, at(location, date, minute)) }

  List.filled_by(minutes_in_day, minute => at(location, date, minute))
}

fn angle(degrees: F64) -> F64 { degrees.floor_mod(360.0).to_radians() }

// The right ascension and the declination, in radians.
fn among_the_stars(days: F64) -> (F64, F64) {
  anomaly = angle(357.528 + 0.9856003 * days)
  longitude =
    angle(280.460 + 0.9856474 * days + 1.915 * anomaly.sin() + 0.020 * (2.0 * anomaly).sin())
  tilt = angle(23.439 - 0.0000004 * days)
  ((tilt.cos() * longitude.sin()).atan2(longitude.cos()), (tilt.sin() * longitude.sin()).asin())
}

// The air lifts a low sun enough to shorten a shadow by a twelfth. This is Sæmundsson's formula,
// which doesn't hold once the sun is well below the horizon.
fn refracted(elevation: F64) -> F64 {
  if not (-1.0 < elevation < 85.0) { return elevation }
  elevation + 1.02 / 60.0 / (elevation + 10.3 / (elevation + 5.11)).to_radians().tan()
}

// The sun's top shows while its middle is still just below the horizon. The air flattens a low sun,
// so that's a little less than its usual radius.
pub fn Sun.is_up(self) -> Bool { @elevation > -0.215 }

// The first and the last minute in which the sun is up, or none in a polar night.
pub fn daylight(suns: [Sun]) -> (Int, Int)? {
  (try suns.find_where(sun => sun.is_up()), try suns.find_last_where(sun => sun.is_up()))
}
