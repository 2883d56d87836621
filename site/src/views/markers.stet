// The turbines and houses that stand on the plan. They're drawn in pixels, and not to scale.
import ../rules/farm { House, Turbine }
import ../rules/flicker { Home, Motion }
import ../state/editor
import ../state/playhead
import ./shadows { Blades }

pub view TurbineMarker(turbine: Turbine, motion: Motion) {
  height = 14 + turbine.model.hub_height / 6
  blade = 8 + turbine.model.blade_length / 6

  <g class="turbine" data-motion={motion.name}>
    <circle class="halo" cy={-height / 2 - 4} r="30"/>
    <ellipse class="foot" rx="5" ry="2.5"/>
    <path class="mast" d="M-2.2 0L-1.2 {-height}H1.2L2.2 0Z"/>
    <g class="rotor" transform="translate(0 {-height}) scale({blade})"><Blades motion={motion}/></g>
    <text class="name" y="17">
      {turbine.name}
      match motion {
        :turning => ""
        :slowing => " · slowing"
        :still => " · stopped"
      }
    </text>
  </g>
}

pub view HouseMarker(house: House, home: Home) {
  live minutes = home.flicker_minutes(editor.rotors)
  live is_flickering = home.flickers(editor.rotors, playhead.minute)

  <g
    class="house"
    class.flickering={@is_flickering}
    class.spared={home.is_shaded(playhead.minute) and not @is_flickering}
    class.over={@minutes > home.allowance}
  >
    <circle class="halo" r="19"/>
    <circle class="glow" r="16"/>
    <path class="walls" d="M-8 -1H8V9H-8Z"/>
    <path class="roof" d="M-11 0L0 -10L11 0Z"/>
    <path class="window" d="M-3 2H3V7H-3Z"/>
    <text class="name" y="-23">{house.name}</text>
    <g class="tally" transform="translate(0 20)">
      <rect x="-27" width="54" height="16" rx="8"/>
      <text y="12">"{@minutes} / {home.allowance}"</text>
    </g>
  </g>
}
