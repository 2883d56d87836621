// The farm that's open, and all that follows from it. It's saved in the browser at each change.
import storage
import extra/undo
import ../rules/day
import ../rules/example { example_farm }
import ../rules/farm { Farm }
import ../rules/sun

live store = storage.slot("farm", example_farm(), on.outside_change: forget_history())
var history = undo.History<Farm>.new(max_steps: 200)

pub live farm = @store.value
pub live can_undo = @history.can_undo()
pub live can_redo = @history.can_redo()

// These are apart so that a change to the stops doesn't work the shadows out again.
pub live date = @farm.date
pub live location = @farm.location
pub live turbines = @farm.turbines
pub live houses = @farm.houses

pub live suns = sun.path(@location, @date)
pub live homes = day.homes_of(@turbines.values(), @houses.values(), @suns)
pub live rotors = day.rotors_of(@farm)
pub live saved_clips = day.rotors_of(@store.value).flat_map(rotor => rotor.track.clips)

// Makes one step that Undo can take back. Returns false if that left the farm as it was.
pub fn change(make_change: fn(edit Farm)) -> ignorable Bool {
  var changed = copy @store.value
  make_change(edit changed)
  if changed == @store.value { return false }
  @history.record(@store.value)
  @store.set(changed)
  true
}

pub fn undo_step() {
  var restored = copy @store.value
  if @history.undo(edit restored) { @store.set(restored) }
}

pub fn redo_step() {
  var restored = copy @store.value
  if @history.redo(edit restored) { @store.set(restored) }
}

// Another tab has changed the farm, and undoing a step from here would erase its work.
fn forget_history() { @history.clear() }
