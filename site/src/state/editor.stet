// The farm that's open, and all that follows from it.
import ../rules/day
import ../rules/example { example_farm }
import ../rules/sun

pub var farm = example_farm()

// These are apart so that a change to the stops doesn't work the shadows out again.
pub live date = @farm.date
pub live location = @farm.location
pub live turbines = @farm.turbines
pub live houses = @farm.houses

pub live suns = sun.path(@location, @date)
pub live homes = day.homes_of(@turbines.values(), @houses.values(), @suns)
pub live rotors = day.rotors_of(@farm)
pub live saved_clips = @rotors.flat_map(rotor => rotor.track.clips)
