// The minute of the day that the plan shows.
import ./editor

// The example opens on the afternoon, while three homes are in shadow at once.
pub var minute = 15 * 60 + 48

pub live sun = editor.suns[@minute]
