// The edits behind the buttons and keys: adding, nudging, locking and removing stops, and removing
// a piece.
import widgets/toasts
import ../rules/farm { Piece }
import ../rules/trimming { Grip }
import ../rules/wording { clock }
import ./editor
import ./playhead
import ./selection

pub fn clear_unlocked() { editor.change((edit farm) => farm.clear_unlocked()) }

pub fn remove_piece(piece: Piece) { editor.change((edit farm) => farm.remove(piece)) }

// The length of a stop that's added by a button, in minutes.
const usual_stop = 10

pub fn add_stop(turbine: Int) {
  (start, index) = (playhead.minute, editor.farm.track(turbine).clips.size)
  if editor.farm.track(turbine).is_off(start) {
    toasts.show("{editor.turbines[turbine].name} already has a stop at {clock(start)}.")
    return
  }

  editor.change_clip(
    turbine,
    index,
    (edit track) => _ = trimming.draw(edit track, start, start + usual_stop),
  )
}

// Moves a part of a clip, and takes the playhead along to show what that does.
pub fn nudge(turbine: Int, grip: Grip, minutes: Int) {
  if refuses(turbine, grip.index) { return }
  outcome = editor.change_clip(
    turbine,
    grip.index,
    (edit track) => trimming.drag(edit track, grip, minutes),
  )
  if outcome != :overtaken { playhead.jump(edge_of(turbine, grip)) }
}

pub fn edge_of(turbine: Int, grip: Grip) -> Int {
  clip = editor.farm.track(turbine).clips[grip.index]
  if grip.part == :end { clip.end } else { clip.start }
}

pub fn toggle_lock(turbine: Int, index: Size) {
  outcome = editor.change((edit farm) => {
    farm.set_locked(turbine, index, not farm.track(turbine).clips[index].is_locked)
  })

  if outcome == :saved { selection.set(:clip(turbine, index)) }
}

pub fn remove_stop(turbine: Int, index: Size) {
  if refuses(turbine, index) { return }
  editor.change((edit farm) => farm.change_track(turbine, (edit track) => _ = track.remove(index)))
}

// The track would turn the change down anyway, but this says why.
pub fn refuses(turbine: Int, index: Size) -> Bool {
  is_locked = editor.farm.track(turbine).clips[index].is_locked
  if is_locked { toasts.show("That stop is locked. Unlock it to change it.") }
  is_locked
}
