// The selected stop: its times, what it costs, and whom it spares.
import icons { Icon }
import ../rules/flicker { spared_by }
import ../rules/trimming { Grip }
import ../rules/wording { clock, energy }
import ../state/commands
import ../state/editor
import ./inspector { Heading }

pub view StopInspector(turbine: Int, index: Size) {
  position = editor.turbines.position(turbine) else return
  rotor = editor.rotors[position]
  clip = rotor.track.clips.get(index) else return
  spared = spared_by(editor.homes, editor.rotors, position, index)

  <Heading title="{editor.turbines[turbine].name} stop · {clip.minutes()} min · {energy(rotor.power * clip.minutes())}"/>
  <div class="pair">
    <Stepper
      label="Start"
      minute={clip.start}
      is_locked={clip.is_locked}
      on.step={commands.nudge(turbine, Grip { index, part: :start }, value)}
    />
    <Stepper
      label="End"
      minute={clip.end}
      is_locked={clip.is_locked}
      on.step={commands.nudge(turbine, Grip { index, part: :end }, value)}
    />
    <button on.click={commands.toggle_lock(turbine, index)}>
      <Icon name={if clip.is_locked { icons.lock_open } else { icons.lock }}/>
      if clip.is_locked { "Unlock" } else { "Lock" }
    </button>
    <button disabled={clip.is_locked} on.click={commands.remove_stop(turbine, index)}>
      <Icon name={icons.trash_2}/>"Remove"
    </button>
  </div>
  if spared.all(minutes => minutes == 0) {
    <p class="spares">"This stop spares nobody."</p>
  } else {
    <ul class="spares" aria-label="Homes that it spares" tabindex="0">
      for at, house in editor.houses.values() key at {
        if spared[at] > 0 { <li>"Spares {house.name} " <b>"{spared[at]} min"</b></li> }
      }
    </ul>
  }
}

view Stepper(label: Str, minute: Int, is_locked: Bool, on.step: Int) {
  <div class="stepper">
    <button
      class="icon ghost small"
      aria-label="{label} a minute earlier"
      disabled={is_locked}
      on.click={on.step(-1)}
    >
      <Icon name={icons.chevron_left}/>
    </button>
    <span><small>"{label} "</small>{clock(minute)}</span>
    <button
      class="icon ghost small"
      aria-label="{label} a minute later"
      disabled={is_locked}
      on.click={on.step(1)}
    >
      <Icon name={icons.chevron_right}/>
    </button>
  </div>
}
