// The plan of the farm, with the shadows of the playhead's minute.
import page
import extra/gestures
import extra/zoomable/buttons
import ../rules/camera
import ../rules/shadow { plan_reach }
import ../state/dragging
import ../state/editor
import ../state/placing
import ../state/playhead
import ../state/selection
import ../state/two_fingers
import ../state/viewport
import ./markers { HouseMarker, TurbineMarker }
import ./movable { Movable }
import ./plan_overlays { Compass, PlacingTools, ScaleBar }
import ./shadows { Reaches, Shadow, Sweep }
import ./sky

live in_meters =
  "translate({viewport.placement.x} {viewport.placement.y}) scale({viewport.placement.scale})"

pub view Plan() {
  task measure {
    await page.watch_rect("#plan", box => if box is some(found) {
      viewport.resize(found.width, found.height)
    })
  }

  (red, green, blue) = sky.ground_color(playhead.sun.elevation)

  <section
    id="plan"
    class="plan"
    aria-label="Plan"
    style.background-color="rgb({red} {green} {blue})"
    on.pointermove={if two_fingers.move_on_plan(event) is some(motion) { viewport.follow(motion) }}
    on.pointerup={if two_fingers.lift_from_plan(event) { tap(event) }}
    on.pointercancel={two_fingers.cancel_on_plan(event)}
  >
    <Ground/>
    // The empty handler keeps the pointer's moves coming when it leaves the plan.
    <svg
      class="layer top"
      class.placing={placing.kind is not none}
      on.pointerdown={two_fingers.press_plan(event, is_on_ground: true)}
      on.pointermove={}
      on.wheel.prevent={
        if not dragging.is_under_way { viewport.follow(gestures.wheel(event, always_zooms: true)) }
      }
    >
      <Shadows/>
      <Pieces/>
    </svg>
    <div on.pointerdown={two_fingers.press_plan(event)}>
      <PlacingTools/>
      <Compass/>
      <ScaleBar/>
      <buttons.Buttons
        can_zoom_in={viewport.placement.scale < viewport.most_scale}
        can_zoom_out={true}
        on.zoom={if value == 0.0 { viewport.show_all() } else { viewport.zoom(value) }}
      />
    </div>
  </section>
}

fn tap(event: PointerEvent) {
  if placing.kind is some(kind) {
    placing.place(kind, camera.place_under(viewport.placement, event.x, event.y))
  } else {
    selection.clear()
  }
}

// This is a layer of its own, so that the turning blades don't make the browser paint it again.
view Ground() {
  <svg class="layer ground" aria-hidden="true">
    <defs>
      <Reaches/>
      <pattern id="grid" width="200" height="200" patternUnits="userSpaceOnUse">
        <path class="grid" d="M0 100H200M100 0V200" stroke-width={1.0 / viewport.placement.scale}/>
      </pattern>
    </defs>
    <g transform={@in_meters}>
      <rect
        x={-plan_reach}
        y={-plan_reach}
        width={2 * plan_reach}
        height={2 * plan_reach}
        fill="url(#grid)"
      />
      for id, turbine in editor.turbines key id { <Sweep turbine={turbine}/> }
    </g>
  </svg>
}

view Shadows() {
  <g transform={@in_meters}>
    for index, id in editor.turbines.keys() key id {
      <Shadow turbine={editor.turbines[id]} motion={editor.rotors[index].motion(playhead.minute)}/>
    }
  </g>
}

view Pieces() {
  for index, id in editor.turbines.keys() key id {
    turbine = editor.turbines[id]
    <Movable piece={:turbine(id)} name={turbine.name} place={turbine.place}>
      <TurbineMarker turbine={turbine} motion={editor.rotors[index].motion(playhead.minute)}/>
    </Movable>
  }
  for index, id in editor.houses.keys() key id {
    house = editor.houses[id]
    <Movable piece={:house(id)} name={house.name} place={house.place}>
      <HouseMarker house={house} home={editor.homes[index]}/>
    </Movable>
  }
}
