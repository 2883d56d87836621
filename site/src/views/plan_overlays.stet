// What floats over the plan's corners.
import icons { Icon }
import ../rules/camera
import ../rules/shadow { lowest_sun }
import ../state/editor
import ../state/placing { Kind }
import ../state/playhead
import ../state/viewport

pub view PlacingTools() {
  // A keyboard can't point, so its piece goes in the middle, for the arrow keys to move.
  fn choose(kind: Kind, event: PointerEvent) {
    if event.click_count == 0 { placing.place(kind, viewport.middle) } else { placing.toggle(kind) }
  }

  <div class="tools">
    <button
      class="small"
      aria-pressed={placing.kind == :turbine}
      on.click={choose(:turbine, event)}
    >
      <Icon name={icons.fan}/>"Add turbine"
    </button>
    <button class="small" aria-pressed={placing.kind == :house} on.click={choose(:house, event)}>
      <Icon name={icons.house}/>"Add house"
    </button>
  </div>
  if placing.kind is some(kind) {
    <p class="hint">"Click where the {kind.name} stands"</p>
  } else if editor.turbines.is_empty() or editor.houses.is_empty() {
    <p class="hint">"Add a turbine, and a house near it"</p>
  }
}

// The sky from above: the rim is the horizon, and the middle is straight overhead.
pub view Compass() {
  sun = playhead.sun

  <div class="compass">
    <svg viewBox="-30 -30 60 60" aria-hidden="true">
      <circle class="rim" r="22"/>
      <path class="rim" d="M0 -22V-18M0 22V18M-22 0H-18M22 0H18"/>
      <text y="-6">"N"</text>
      if sun.is_up() {
        <circle
          class="sun"
          r="5.5"
          transform="rotate({sun.azimuth})"
          cy={-22.0 * (1.0 - sun.elevation / 90.0)}
        />
      }
    </svg>
    <p>
      if not sun.is_up() {
        "The sun is down"
      } else if sun.elevation < lowest_sun {
        "Sun too low to flicker"
      } else {
        "Sun {sun.elevation.to_fixed(0)}° high"
      }
    </p>
  </div>
}

pub view ScaleBar() {
  meters = camera.bar_meters(viewport.placement)

  <div class="scale" style.width="{F64(meters) * viewport.placement.scale}px">
    "{meters.with_commas()} m"
  </div>
}
