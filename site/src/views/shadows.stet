// What the turbines cast on the ground. It's all drawn in meters, with y pointing south.
import ../rules/farm { Model, Turbine }
import ../rules/flicker { Motion }
import ../rules/shadow { Light, Tower, light_of }
import ../state/editor
import ../state/playhead

// Each model's shadow is cut off where it stops being noticed.
pub view Reaches() {
  for model in Model.all {
    <clipPath id="reach-{model.name}"><circle r={model.tower().reach()}/></clipPath>
  }
}

table within_reach(model: Model) -> Literal {
  :small  => "url(#reach-small)"
  :medium => "url(#reach-medium)"
  :large  => "url(#reach-large)"
}

// All the ground that a turbine's blades shade during the day.
pub view Sweep(turbine: Turbine) {
  live model = turbine.model
  live outline = sweep_path(@model.tower())

  <g transform="translate({turbine.place.east} {-turbine.place.north})">
    <path class="sweep" d={@outline} clip-path={within_reach(turbine.model)}/>
  </g>
}

// An ellipse for every third minute. They all wind the same way, so they fill as one shape.
fn sweep_path(tower: Tower) -> Text {
  var path = ""
  for minute in 0..editor.suns.size by 3 {
    light = light_of(editor.suns[minute]) else continue
    near = ground_point(light, tower.hub_height - tower.blade_length)
    far = ground_point(light, tower.hub_height + tower.blade_length)
    turn = (-light.north).atan2(light.east).to_degrees().to_fixed(2)
    arc = "A{(tower.blade_length / light.slope).to_fixed(1)} {tower.blade_length} {turn} 0 1"
    path.add("M{near}{arc} {far}{arc} {near}")
  }

  path
}

// Where the shadow of a point this far up the tower falls.
fn ground_point(light: Light, height: F64) -> Text {
  distance = height / light.slope
  "{(light.east * distance).to_fixed(1)} {(-light.north * distance).to_fixed(1)}"
}

// The turbine is drawn as the sun sees it, with y pointing up the tower, and then laid on the
// ground.
pub view Shadow(turbine: Turbine, motion: Motion) {
  light = light_of(playhead.sun) else return
  (hub, blade) = (turbine.model.hub_height, turbine.model.blade_length)
  (along_x, along_y) = (light.east / light.slope, -light.north / light.slope)

  <g transform="translate({turbine.place.east} {-turbine.place.north})">
    <g clip-path={within_reach(turbine.model)}>
      <g
        class="shadow"
        data-motion={motion.name}
        transform="matrix({light.north} {light.east} {along_x} {along_y} 0 0)"
      >
        <path d="M-3.5 0L-2 {hub}H2L3.5 0Z"/>
        <g transform="translate(0 {hub}) scale({blade})">
          <circle class="disc" r="1"/>
          <Blades motion={motion}/>
        </g>
      </g>
    </g>
  </g>
}

// Three blades of length 1, which turn about the origin.
pub view Blades(motion: Motion) {
  <g class="blades" data-motion={motion.name}>
    for turn in [0, 120, 240] {
      <path transform="rotate({turn})" d="M-.05 0L-.06 -.2L-.015 -1H.025L.13 -.25L.05 0Z"/>
    }
    <circle r="0.11"/>
  </g>
}
