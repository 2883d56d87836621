// The settings of whatever is selected, or else of the site.
import browser
import icons { Icon }
import ../rules/farm { House, Model, Piece, Turbine }
import ../rules/shadow { Point }
import ../rules/wording { energy, times }
import ../state/commands
import ../state/editor
import ../state/playhead
import ../state/selection
import ./flicker_sources { FlickerSources }
import ./stop_inspector { StopInspector }

// Tab can't bring a selection here, since it selects each piece and stop on the way.
pub fn take_focus() { Window.focus("details") }

// The browser takes a control that's under the details or the headline to be in sight, so it
// wouldn't scroll to it.
pub fn uncover_focus(panel: HTMLElement) {
  panel.on_focusin(_ => {
    focused =
      panel.query_selector(":is(input, button):focus-visible:not(#details *, dialog *)") else return
    details = panel.query_selector("#details") else return
    headline = panel.query_selector(".verdict") else return
    box = focused.get_bounding_client_rect()
    below = box.bottom + 4.0 - details.get_bounding_client_rect().top
    above = headline.get_bounding_client_rect().bottom + 4.0 - box.top
    panel.scroll_top += max(below, 0.0) - max(above, 0.0)
  })
}

pub view Inspector() {
  <section
    id="details"
    class="inspector"
    class.has-selection={selection.current != :nothing}
    class.has-house={selection.current is :piece(:house(_))}
    aria-label="Details"
    tabindex="-1"
  >
    match selection.current {
      :nothing => <SiteSettings/>
      :clip(id, index) => <StopInspector turbine={id} index={index}/>
      :piece(:turbine(id)) => if editor.turbines.get(id) is some(turbine) {
        <TurbineSettings key={id} id={id} turbine={turbine}/>
      }
      :piece(:house(id)) => if editor.houses.get(id) is some(house) {
        <HouseSettings key={id} id={id} house={house}/>
      }
    }
  </section>
}

pub view Heading(title: Str) {
  <header>
    <h2>{title}</h2>
    <button
      class="icon ghost small"
      aria-label="Back to the site’s settings"
      on.click={selection.clear()}
    >
      <Icon name={icons.x}/>
    </button>
  </header>
}

view SiteSettings() {
  <header><h2>"Site"</h2></header>
  <div class="fields">
    <label>
      "Latitude, °N"
      <input
        value={editor.location.latitude}
        on.change={editor.change((edit farm) => farm.location.latitude = value)}
      />
    </label>
    <label>
      "Longitude, °E"
      <input
        value={editor.location.longitude}
        on.change={editor.change((edit farm) => farm.location.longitude = value)}
      />
    </label>
    <label>
      "Clock, UTC+"
      <input
        value={editor.location.clock_offset}
        on.change={editor.change((edit farm) => farm.location.clock_offset = value)}
      />
    </label>
  </div>
  <div class="fields">
    <label>
      "Wind, m/s"
      <input
        inputmode="numeric"
        value={editor.farm.wind}
        on.change={editor.change((edit farm) => farm.wind = value)}
      />
    </label>
    <p class="note">"The wind sets what a stop costs."</p>
  </div>
  <p class="note">
    "Drag along a turbine’s track to draw a stop, and drag its ends to trim it. Click a stop, a turbine or a house to change it here."
  </p>
}

view TurbineSettings(id: Int, turbine: Turbine) {
  rotor = editor.rotors[editor.turbines.position(id) else return]

  <Heading title="Turbine"/>
  <div class="fields">
    <label>
      "Name"
      <input
        value={turbine.name}
        on.change={editor.change_turbine(id, (edit changed) => changed.name = copy value)}
      />
    </label>
    <label>
      "Size"
      <select
        value={turbine.model}
        on.change={editor.change_turbine(id, (edit changed) => changed.model = value)}
      >
        for model in Model.all { <option value={model.name}>{model.label}</option> }
      </select>
    </label>
    <label>
      "Minutes to stop"
      <input
        inputmode="numeric"
        value={turbine.run_down}
        on.change={editor.change_turbine(id, (edit changed) => changed.run_down = value)}
      />
    </label>
  </div>
  <Position piece={:turbine(id)}/>
  <p class="note">
    "Its hub is {turbine.model.hub_height} m up, and its blades are {turbine.model.blade_length} m long. "
    "It makes {rotor.power.with_commas()} kW in this wind, and gives up {energy(rotor.lost_energy())} on this date."
  </p>
}

view HouseSettings(id: Int, house: House) {
  home = editor.homes[editor.houses.position(id) else return]

  <Heading title="House"/>
  <label class="beside">
    "Name"
    <input
      value={house.name}
      on.change={editor.change((edit farm) => farm.houses[id].name = copy value)}
    />
  </label>
  <Position piece={:house(id)}/>
  <p class="note">
    if home.passes.is_empty() {
      "No shadow reaches it on this date."
    } else {
      "Shadows cross it at these times, for {home.shaded_minutes()} min without any stops:"
    }
  </p>
  <div class="passes">
    for i, pass in home.passes.sorted_by(it => it.start) key i {
      <button class="small" on.click={playhead.jump((pass.start + pass.end) / 2)}>
        <span>{editor.turbines.values()[pass.rotor].name}</span>
        " {times(pass.start, pass.end)}"
      </button>
    }
  </div>
  <div class="below"><FlickerSources key={id} id={id} house={house}/></div>
}

view Position(piece: Piece) {
  place = editor.farm.place_of(piece) else return

  <div class="fields">
    <label>
      "East, m"
      <input
        value={place.east}
        on.change={editor.change((edit farm) => farm.move(piece, Point { ..place, east: value }))}
      />
    </label>
    <label>
      "North, m"
      <input
        value={place.north}
        on.change={editor.change((edit farm) => farm.move(piece, Point { ..place, north: value }))}
      />
    </label>
    <button on.click={commands.remove_piece(piece)}><Icon name={icons.trash_2}/>"Remove"</button>
  </div>
}
