// A piece that stands on the plan, and can be selected, dragged, or moved by the arrow keys.
import ../rules/camera
import ../rules/farm { Piece }
import ../rules/shadow { Point }
import ../state/editor
import ../state/placing
import ../state/selection
import ../state/viewport
import ./inspector

// Pieces shrink a little as the plan zooms out, and a crowd of them keep their labels until asked.
live piece_scale = (viewport.placement.scale * 3.5).clamp(0.72, 1.0)
live is_crowded = viewport.placement.scale < 0.3 and editor.turbines.size + editor.houses.size > 16

// Where the pointer and the piece were when a drag began.
data Press { x: F64, y: F64, place: Point, has_moved: Bool = false }

pub view Movable(piece: Piece, name: Str, place: Point, children: view(), on.grab: PointerEvent) {
  var press: Press? = none

  // While a new piece is being placed, or in a pinch, the press goes through to the plan.
  fn begin(event: PointerEvent) {
    if event.button != 0 or placing.kind is not none or not editor.begin_drag(event.id) { return }
    event.stop_propagation()
    on.grab(event)
    selection.set(:piece(piece))
    @press = Press { x: event.client_x, y: event.client_y, place }
  }

  fn follow(event: PointerEvent) {
    began = @press else return
    (right, down) = (event.client_x - began.x, event.client_y - began.y)
    if not began.has_moved and right.hypot(down) < editor.click_slack { return }
    @press = Press { ..began, has_moved: true }
    scale = viewport.placement.scale
    editor.preview(
      event.id,
      (edit farm) => farm.move(piece, began.place.moved(right / scale, -down / scale)),
    )
  }

  fn finish(event: PointerEvent) {
    @press = none
    editor.finish_drag(event.id)
  }

  fn choose() {
    selection.set(:piece(piece))
    if not editor.is_dragging {
      viewport.bring_into_sight(editor.farm.place_of(piece) else return)
    }
  }

  fn nudge(event: KeyEvent) {
    (east, north) = match event.key {
      "ArrowLeft" => (-1.0, 0.0)
      "ArrowRight" => (1.0, 0.0)
      "ArrowUp" => (0.0, 1.0)
      "ArrowDown" => (0.0, -1.0)
      else => return
    }

    event.prevent_default()
    event.stop_propagation()
    if editor.is_dragging { return }
    meters = if event.shift { 50.0 } else { 10.0 }
    outcome = editor.change(
      (edit farm) => farm.move(
        piece,
        (farm.place_of(piece) else place).moved(east * meters, north * meters),
      )
    )
    if outcome == :saved { choose() }
  }

  (x, y) = camera.to_screen(viewport.placement, place)

  <g
    class="movable"
    class.crowded={@is_crowded}
    transform="translate({x} {y}) scale({@piece_scale})"
    role="button"
    tabindex="0"
    aria-label={name}
    aria-pressed={selection.current == :piece(piece)}
    on.focus={choose()}
    on.keydown={
      if event.key == "Enter" {
        choose()
        inspector.take_focus()
      } else {
        nudge(event)
      }
    }
    on.pointerdown={begin(event)}
    on.pointermove={follow(event)}
    on.pointerup={finish(event)}
    on.pointercancel={
      @press = none
      editor.cancel_drag()
    }
  >
    children()
  </g>
}
