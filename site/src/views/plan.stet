// The plan of the farm, with the shadows of the playhead's minute.
import page
import ../rules/camera
import ../rules/shadow { Point, lowest_sun, plan_reach }
import ../state/editor
import ../state/playhead
import ./markers { HouseMarker, TurbineMarker }
import ./shadows { Reaches, Shadow, Sweep }
import ./sky

var size = (900.0, 450.0)

live placement = camera.fit(editor.farm.places(), @size.0, @size.1)
live in_meters = "translate({@placement.x} {@placement.y}) scale({@placement.scale})"

pub view Plan() {
  task measure {
    await page.watch_rect("#plan", box => if box is some(found) {
      @size = (found.width, found.height)
    })
  }

  (red, green, blue) = sky.ground_color(playhead.sun.elevation)

  <section
    id="plan"
    class="plan"
    aria-label="Plan"
    style.background-color="rgb({red} {green} {blue})"
  >
    <Ground/>
    <svg class="layer">
      <g transform={@in_meters}>
        for index, id in editor.turbines.keys() key id {
          <Shadow
            turbine={editor.turbines[id]}
            motion={editor.rotors[index].motion(playhead.minute)}
          />
        }
      </g>
      for index, id in editor.turbines.keys() key id {
        turbine = editor.turbines[id]
        <Standing place={turbine.place}>
          <TurbineMarker turbine={turbine} motion={editor.rotors[index].motion(playhead.minute)}/>
        </Standing>
      }
      for index, id in editor.houses.keys() key id {
        house = editor.houses[id]
        <Standing place={house.place}>
          <HouseMarker house={house} home={editor.homes[index]}/>
        </Standing>
      }
    </svg>
    <Compass/>
    <ScaleBar/>
  </section>
}

// This is a layer of its own, so that the turning blades don't make the browser paint it again.
view Ground() {
  <svg class="layer ground" aria-hidden="true">
    <defs>
      <Reaches/>
      <pattern id="grid" width="200" height="200" patternUnits="userSpaceOnUse">
        <path class="grid" d="M0 100H200M100 0V200" stroke-width={1.0 / @placement.scale}/>
      </pattern>
    </defs>
    <g transform={@in_meters}>
      <rect
        x={-plan_reach}
        y={-plan_reach}
        width={2 * plan_reach}
        height={2 * plan_reach}
        fill="url(#grid)"
      />
      for id, turbine in editor.turbines key id { <Sweep turbine={turbine}/> }
    </g>
  </svg>
}

view Standing(place: Point, children: view()) {
  (x, y) = camera.to_screen(@placement, place)

  <g transform="translate({x} {y})">children()</g>
}

// The sky from above: the rim is the horizon, and the middle is straight overhead.
view Compass() {
  sun = playhead.sun

  <div class="compass">
    <svg viewBox="-30 -30 60 60" aria-hidden="true">
      <circle class="rim" r="22"/>
      <path class="rim" d="M0 -22V-18M0 22V18M-22 0H-18M22 0H18"/>
      <text y="-6">"N"</text>
      if sun.is_up() {
        <circle
          class="sun"
          r="5.5"
          transform="rotate({sun.azimuth})"
          cy={-22.0 * (1.0 - sun.elevation / 90.0)}
        />
      }
    </svg>
    <p>
      if not sun.is_up() {
        "The sun is down"
      } else if sun.elevation < lowest_sun {
        "Sun too low to flicker"
      } else {
        "Sun {sun.elevation.to_fixed(0)}° high"
      }
    </p>
  </div>
}

view ScaleBar() {
  meters = camera.bar_meters(@placement)

  <div class="scale" style.width="{F64(meters) * @placement.scale}px">
    "{meters.with_commas()} m"
  </div>
}
