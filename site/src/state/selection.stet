// The piece or the stop whose details are shown.
import ../rules/farm { Farm, Piece }

// A clip is known by its turbine's id, and its index in that turbine's track.
pub type Selection = nothing | piece(Piece) | clip(Int, Size)

pub var current = Selection.nothing

pub fn set(chosen: Selection) { @current = chosen }

pub fn clear() { @current = :nothing }

// An index could come to mean another clip, so a clip only stays selected while it's unchanged.
pub fn clear_if_changed(before: Farm, after: Farm) {
  stays = match @current {
    :nothing => true
    :piece(piece) => after.place_of(piece) is not none
    :clip(turbine, index) => after.date == before.date
      and after.track(turbine).clips.get(index) == before.track(turbine).clips.get(index)
  }

  if not stays { clear() }
}

// A clip that was being drawn is gone once that's called off.
pub fn clear_if_gone(farm: Farm) {
  if @current is :clip(turbine, index) and index >= farm.track(turbine).clips.size { clear() }
}
