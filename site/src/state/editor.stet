// The farm that's open, what follows from it, and each change to it, with Undo.
import time { Date, Year }
import extra/undo
import widgets/toasts
import ../rules/day
import ../rules/farm { Farm, Turbine }
import ../rules/sun
import ../rules/track { Track }
import ./saving
import ./selection

// A change is overtaken if another tab has saved since the farm was drawn. It's then dropped, since
// its ids and indexes may mean something else by now.
pub type Outcome = saved | unchanged | overtaken

var history = undo.History<Farm>.new(max_steps: 200)

// A change that's shown but not yet saved, as it is during a drag.
var draft: Farm? = none

pub live farm = @draft else saving.farm
pub live has_draft = @draft is not none
pub live has_unsaved_change = @has_draft and @farm != saving.farm
pub live can_undo = @history.can_undo()
pub live can_redo = @history.can_redo()

// Work on whole years goes by this, so that opening another date doesn't start it again. Nor does a
// drag, until it's saved.
pub live undated = saving.farm.on(Date { year: 2000, month: 1, day: 1 })

// These are apart so that a change to the stops doesn't work the shadows out again.
pub live date = @farm.date
pub live year: Year = @date.year
pub live location = @farm.location
pub live turbines = @farm.turbines
pub live houses = @farm.houses

pub live suns = sun.path(@location, @date)
pub live homes = day.homes_from(@turbines.values(), @houses.values(), @suns)
pub live rotors = day.rotors_of(@farm)
pub live saved_clips = day.rotors_of(saving.farm).flat_map(rotor => rotor.track.clips)

// Makes one step that Undo can take back.
pub fn change(make_change: fn(edit Farm)) -> ignorable Outcome {
  drop_draft()
  var changed = copy saving.farm
  make_change(edit changed)
  if changed == saving.farm { return :unchanged }
  @history.record(saving.farm)
  save(changed)
}

pub fn change_turbine(id: Int, make_change: fn(edit Turbine)) {
  var is_allowed = true
  change((edit farm) => is_allowed = farm.change_turbine(id, make_change))
  if not is_allowed {
    toasts.show(
      "Another turbine already has that name, and the CSV couldn’t tell the two apart.",
      kind: :error,
    )
  }
}

// Changes a turbine's track, and leaves the clip at this index selected.
pub fn change_clip(turbine: Int, index: Size, make_change: fn(edit Track)) -> ignorable Outcome {
  outcome = change((edit farm) => farm.change_track(turbine, make_change))
  if outcome != :overtaken { selection.set(:clip(turbine, index)) }
  outcome
}

// This isn't a step for Undo, which goes back to the date on which a change was made.
pub fn open_date(chosen: Date) {
  drop_draft()
  var opened = copy saving.farm
  opened.date = chosen
  save(opened)
}

pub fn undo_step() {
  drop_draft()
  var restored = copy saving.farm
  if @history.undo(edit restored) { restore(restored) }
}

pub fn redo_step() {
  drop_draft()
  var restored = copy saving.farm
  if @history.redo(edit restored) { restore(restored) }
}

// A step has the date that was open when it was last taken, which needn't be the one that it
// changes.
fn restore(take restored: Farm) {
  restored.date = restored.date_that_differs(saving.farm)
  save(restored)
}

fn save(changed: Farm) -> ignorable Outcome {
  selection.clear_if_changed(@farm, changed)
  if saving.save(changed) { :saved } else { :overtaken }
}

// Undoing a step from here, or finishing a drag, would erase the other tab's work.
pub fn hear_other_tab() {
  @history.clear()
  @draft = none
  selection.clear()
}

pub fn begin_draft() {
  drop_draft()
  @draft = saving.farm
}

// Each preview starts again from the farm as it's saved.
pub fn preview(make_change: fn(edit Farm)) {
  if not @has_draft { return }
  var changed = copy saving.farm
  make_change(edit changed)
  @draft = changed
}

// Makes the draft one step that Undo can take back.
pub fn keep_draft() {
  if @farm != saving.farm {
    @history.record(saving.farm)
    save(@farm)
  }

  @draft = none
}

pub fn drop_draft() {
  @draft = none
  selection.clear_if_gone(@farm)
}
