// The farm that's open, what follows from it, and each change to it, with Undo.
import time { Date, Year }
import extra/undo
import widgets/toasts
import ../rules/day
import ../rules/farm { Farm, Turbine }
import ../rules/sun
import ../rules/track { Track }
import ./saving
import ./selection

// A press that moves by fewer pixels than this is a click, and not a drag.
pub const click_slack = 3.0

// A change is overtaken if another tab has saved since the farm was drawn. It's then dropped, since
// its ids and indexes may mean something else by now.
pub type Outcome = saved | unchanged | overtaken

// A drag shows a draft of the farm, which is only saved when that pointer is lifted.
data Drag { pointer: Int, draft: Farm }

var history = undo.History<Farm>.new(max_steps: 200)
var drag: Drag? = none

// Whether the latest press was a second finger's. Then no finger that's down may edit the farm.
pub var is_pinching = false

pub live farm = @drag?.draft else saving.farm
pub live is_dragging = @drag is not none
pub live has_dragged_change = @is_dragging and @farm != saving.farm
pub live can_undo = @history.can_undo()
pub live can_redo = @history.can_redo()

// Work on whole years goes by this, so that opening another date doesn't start it again. Nor does a
// drag, until it's saved.
pub live undated = saving.farm.on(Date { year: 2000, month: 1, day: 1 })

// These are apart so that a change to the stops doesn't work the shadows out again.
pub live date = @farm.date
pub live year: Year = @date.year
pub live location = @farm.location
pub live turbines = @farm.turbines
pub live houses = @farm.houses

pub live suns = sun.path(@location, @date)
pub live homes = day.homes_from(@turbines.values(), @houses.values(), @suns)
pub live rotors = day.rotors_of(@farm)
pub live saved_clips = day.rotors_of(saving.farm).flat_map(rotor => rotor.track.clips)

// Makes one step that Undo can take back.
pub fn change(make_change: fn(edit Farm)) -> ignorable Outcome {
  cancel_drag()
  var changed = copy saving.farm
  make_change(edit changed)
  if changed == saving.farm { return :unchanged }
  @history.record(saving.farm)
  save(changed)
}

pub fn change_turbine(id: Int, make_change: fn(edit Turbine)) {
  var is_allowed = true
  change((edit farm) => is_allowed = farm.change_turbine(id, make_change))
  if not is_allowed {
    toasts.show(
      "Another turbine already has that name, and the CSV couldn’t tell the two apart.",
      kind: :error,
    )
  }
}

// Changes a turbine's track, and leaves the clip at this index selected.
pub fn change_clip(turbine: Int, index: Size, make_change: fn(edit Track)) -> ignorable Outcome {
  outcome = change((edit farm) => farm.change_track(turbine, make_change))
  if outcome != :overtaken { selection.set(:clip(turbine, index)) }
  outcome
}

// This isn't a step for Undo, which goes back to the date on which a change was made.
pub fn open_date(chosen: Date) {
  cancel_drag()
  var opened = copy saving.farm
  opened.date = chosen
  save(opened)
}

pub fn undo_step() {
  cancel_drag()
  var restored = copy saving.farm
  if @history.undo(edit restored) { restore(restored) }
}

pub fn redo_step() {
  cancel_drag()
  var restored = copy saving.farm
  if @history.redo(edit restored) { restore(restored) }
}

// A step has the date that was open when it was last taken, which needn't be the one that it
// changes.
fn restore(take restored: Farm) {
  restored.date = restored.date_that_differs(saving.farm)
  save(restored)
}

fn save(changed: Farm) -> ignorable Outcome {
  selection.clear_if_changed(@farm, changed)
  if saving.save(changed) { :saved } else { :overtaken }
}

// Undoing a step from here, or finishing a drag, would erase the other tab's work.
pub fn hear_other_tab() {
  @history.clear()
  @drag = none
  selection.clear()
}

// This hears every press on the page, before whatever it lands on does.
pub fn hear_press(is_second_finger: Bool) {
  @is_pinching = is_second_finger
  if is_second_finger { cancel_drag() }
}

// Returns false for a finger of a pinch.
pub fn begin_drag(pointer: Int) -> Bool {
  if @is_pinching { return false }
  cancel_drag()
  @drag = Drag { pointer, draft: saving.farm }
  true
}

// This turns false if a drag is called off, so that the rest of it does nothing.
pub fn is_dragged_by(pointer: Int) -> Bool { @drag?.pointer == pointer }

// Each preview starts again from the farm as it was before the drag.
pub fn preview(pointer: Int, make_change: fn(edit Farm)) {
  if not is_dragged_by(pointer) { return }
  var draft = copy saving.farm
  make_change(edit draft)
  @drag = Drag { pointer, draft }
}

pub fn finish_drag(pointer: Int) {
  if not is_dragged_by(pointer) { return }
  if @farm != saving.farm {
    @history.record(saving.farm)
    save(@farm)
  }

  @drag = none
}

pub fn cancel_drag() {
  @drag = none
  selection.clear_if_gone(@farm)
}
