// The farm that's open, and all that follows from it. It's saved in the browser at each change.
import storage
import time { Date, Year }
import extra/undo
import widgets/toasts
import ../rules/day
import ../rules/example { example_farm }
import ../rules/farm { Farm, Piece, Turbine }
import ../rules/sun
import ../rules/track { Track }

// A press that moves by fewer pixels than this is a click, and not a drag.
pub const click_slack = 3.0

// A clip is known by its turbine's id, and its index in that turbine's track.
pub type Selection = nothing | piece(Piece) | clip(Int, Size)

// A change is overtaken if another tab has saved since the farm was drawn. It's then dropped, since
// its ids and indexes may mean something else by now.
pub type Outcome = saved | unchanged | overtaken

// A drag shows a draft of the farm, which is only saved when that pointer is lifted.
data Drag { pointer: Int, draft: Farm }

live store = storage.slot("farm", example_farm(), on.outside_change: hear_other_tab())
var history = undo.History<Farm>.new(max_steps: 200)
var drag: Drag? = none
pub var selection = Selection.nothing

// Whether the latest press was a second finger's. Then no finger that's down may edit the farm.
pub var is_pinching = false

pub live farm = @drag?.draft else @store.value
pub live is_dragging = @drag is not none
pub live has_dragged_change = @is_dragging and @farm != @store.value
pub live is_unreadable = @store.is_unreadable
pub live can_undo = @history.can_undo()
pub live can_redo = @history.can_redo()

// Work on whole years goes by this, so that opening another date doesn't start it again. Nor does a
// drag, until it's saved.
pub live undated = @store.value.on(Date { year: 2000, month: 1, day: 1 })

// These are apart so that a change to the stops doesn't work the shadows out again.
pub live date = @farm.date
pub live year: Year = @date.year
pub live location = @farm.location
pub live turbines = @farm.turbines
pub live houses = @farm.houses

pub live suns = sun.path(@location, @date)
pub live homes = day.homes_from(@turbines.values(), @houses.values(), @suns)
pub live rotors = day.rotors_of(@farm)
pub live saved_clips = day.rotors_of(@store.value).flat_map(rotor => rotor.track.clips)

// The saved farms that couldn't be read, oldest first. Before the slot saves over such a text, it
// copies it to "farm.unread", or if that's in use to "farm.unread.2", and so on.
pub fn unread_texts() -> List<Text> {
  var keys = Storage.keys(:local).filter(key => key.starts_with("farm.unread"))
  keys.sort_by(key => (key.size, key[..]))
  if @is_unreadable { keys.push("farm") }
  keys.filter_map(key => Storage.get(:local, key))
}

pub fn select(chosen: Selection) { @selection = chosen }

// Makes one step that Undo can take back.
pub fn change(make_change: fn(edit Farm)) -> ignorable Outcome {
  cancel_drag()
  var changed = copy @store.value
  make_change(edit changed)
  if changed == @store.value { return :unchanged }
  @history.record(@store.value)
  save(changed)
}

pub fn change_turbine(id: Int, make_change: fn(edit Turbine)) {
  var is_allowed = true
  change((edit farm) => is_allowed = farm.change_turbine(id, make_change))
  if not is_allowed {
    toasts.show(
      "Another turbine already has that name, and the CSV couldn’t tell the two apart.",
      kind: :error,
    )
  }
}

// Changes a turbine's track, and leaves the clip at this index selected.
pub fn change_clip(turbine: Int, index: Size, make_change: fn(edit Track)) -> ignorable Outcome {
  outcome = change((edit farm) => farm.change_track(turbine, make_change))
  if outcome != :overtaken { select(:clip(turbine, index)) }
  outcome
}

// This isn't a step for Undo, which goes back to the date on which a change was made.
pub fn open_date(chosen: Date) {
  cancel_drag()
  var opened = copy @store.value
  opened.date = chosen
  save(opened)
}

pub fn undo_step() {
  cancel_drag()
  var restored = copy @store.value
  if @history.undo(edit restored) { restore(restored) }
}

pub fn redo_step() {
  cancel_drag()
  var restored = copy @store.value
  if @history.redo(edit restored) { restore(restored) }
}

// A step has the date that was open when it was last taken, which needn't be the one that it
// changes.
fn restore(take restored: Farm) {
  restored.date = restored.date_that_differs(@store.value)
  save(restored)
}

// Nothing else writes the farm. A tab that's frozen or busy misses other tabs' saves, so it looks
// first.
fn save(changed: Farm) -> ignorable Outcome {
  seen = copy @store.value
  @store.read_again()
  if @store.value != seen {
    toasts.show(
      "Another tab had changed the farm, so that wasn’t done. Here it is as it stands now.",
      kind: :warning,
    )
    return :overtaken
  }

  if not stays_selected(changed) { @selection = :nothing }
  @store.set(changed)
  :saved
}

// Takes in any save of another tab's that this one has missed.
pub fn read_again() { @store.read_again() }

// An index could come to mean another clip, so a clip only stays selected while it's unchanged.
fn stays_selected(next: Farm) -> Bool {
  match @selection {
    :nothing => true
    :piece(piece) => next.place_of(piece) is not none
    :clip(turbine, index) => next.date == @farm.date
      and next.track(turbine).clips.get(index) == @farm.track(turbine).clips.get(index)
  }
}

// Undoing a step from here, or finishing a drag, would erase the other tab's work.
fn hear_other_tab() {
  @history.clear()
  @drag = none
  @selection = :nothing
}

// This hears every press on the page, before whatever it lands on does.
pub fn hear_press(is_second_finger: Bool) {
  @is_pinching = is_second_finger
  if is_second_finger { cancel_drag() }
}

// Returns false for a finger of a pinch.
pub fn begin_drag(pointer: Int) -> Bool {
  if @is_pinching { return false }
  cancel_drag()
  @drag = Drag { pointer, draft: @store.value }
  true
}

// This turns false if a drag is called off, so that the rest of it does nothing.
pub fn is_dragged_by(pointer: Int) -> Bool { @drag?.pointer == pointer }

// Each preview starts again from the farm as it was before the drag.
pub fn preview(pointer: Int, make_change: fn(edit Farm)) {
  if not is_dragged_by(pointer) { return }
  var draft = copy @store.value
  make_change(edit draft)
  @drag = Drag { pointer, draft }
}

pub fn finish_drag(pointer: Int) {
  if not is_dragged_by(pointer) { return }
  if @farm != @store.value {
    @history.record(@store.value)
    save(@farm)
  }

  @drag = none
}

pub fn cancel_drag() {
  @drag = none
  if @selection is :clip(turbine, index) and index >= @farm.track(turbine).clips.size {
    @selection = :nothing
  }
}
