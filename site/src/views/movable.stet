// A piece that stands on the plan, and can be selected, dragged, or moved by the arrow keys.
import ../rules/camera
import ../rules/farm { Piece }
import ../rules/shadow { Point }
import ../state/dragging
import ../state/editor
import ../state/placing
import ../state/selection
import ../state/two_fingers
import ../state/viewport
import ./inspector

// Pieces shrink a little as the plan zooms out, and a crowd of them keep their labels until asked.
live piece_scale = (viewport.placement.scale * 3.5).clamp(0.72, 1.0)
live is_crowded = viewport.placement.scale < 0.3 and editor.turbines.size + editor.houses.size > 16

pub view Movable(piece: Piece, name: Str, place: Point, children: view()) {
  var dragged_from: Point? = none

  // A press that doesn't begin a drag goes through to the ground, as it should while a new piece is
  // being placed.
  fn begin(event: PointerEvent) {
    if placing.kind is not none or not dragging.begin(event) { return }
    event.stop_propagation()
    two_fingers.press_plan(event)
    selection.set(:piece(piece))
    @dragged_from = place
  }

  fn follow(event: PointerEvent) {
    from = @dragged_from else return
    (right, down) = dragging.follow(event) else return
    scale = viewport.placement.scale
    editor.preview((edit farm) => farm.move(piece, from.moved(right / scale, -down / scale)))
  }

  fn finish(event: PointerEvent) {
    @dragged_from = none
    dragging.finish(event)
  }

  fn choose() {
    selection.set(:piece(piece))
    if not dragging.is_under_way {
      viewport.bring_into_sight(editor.farm.place_of(piece) else return)
    }
  }

  fn nudge(event: KeyEvent) {
    (east, north) = match event.key {
      "ArrowLeft" => (-1.0, 0.0)
      "ArrowRight" => (1.0, 0.0)
      "ArrowUp" => (0.0, 1.0)
      "ArrowDown" => (0.0, -1.0)
      else => return
    }

    event.prevent_default()
    event.stop_propagation()
    if dragging.is_under_way { return }
    meters = if event.shift { 50.0 } else { 10.0 }
    outcome = editor.change(
      (edit farm) => farm.move(
        piece,
        (farm.place_of(piece) else place).moved(east * meters, north * meters),
      )
    )
    if outcome == :saved { choose() }
  }

  (x, y) = camera.to_screen(viewport.placement, place)

  <g
    class="movable"
    class.crowded={@is_crowded}
    transform="translate({x} {y}) scale({@piece_scale})"
    role="button"
    tabindex="0"
    aria-label={name}
    aria-pressed={selection.current == :piece(piece)}
    on.focus={choose()}
    on.keydown={
      if event.key == "Enter" {
        choose()
        inspector.take_focus()
      } else {
        nudge(event)
      }
    }
    on.pointerdown={begin(event)}
    on.pointermove={follow(event)}
    on.pointerup={finish(event)}
    on.pointercancel={
      @dragged_from = none
      dragging.cancel()
    }
  >
    children()
  </g>
}
