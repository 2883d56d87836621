// The keyboard's shortcuts, and the help that lists them.
import page
import widgets/dialog
import widgets/shortcuts { Command }
import ../rules/shadow { lowest_sun }
import ../state/commands
import ../state/dragging
import ../state/editor
import ../state/placing
import ../state/planner
import ../state/playhead
import ../state/selection
import ./calendar { step_date }

type Action =
  | play
  | earlier
  | later
  | previous_day
  | next_day
  | propose
  | lock
  | remove
  | cancel
  | undo
  | redo
  | help

// These two aren't constants, since the prover can't follow those into the claims in app.stet.
live actions: List<Command<Action>> = [
  Command { id: :play, label: "Play or pause", keys: "space" },
  Command { id: :earlier, label: "A minute earlier", keys: "left" },
  Command { id: :later, label: "A minute later", keys: "right" },
  Command { id: :previous_day, label: "The day before", keys: "[" },
  Command { id: :next_day, label: "The day after", keys: "]" },
  Command { id: :propose, label: "Propose stops", keys: "p" },
  Command { id: :lock, label: "Lock or unlock the stop", keys: "l" },
  Command { id: :remove, label: "Remove what’s selected", keys: "delete" },
  Command { id: :cancel, label: "Cancel a drag, or deselect", keys: "escape" },
  Command { id: :undo, label: "Undo", keys: "mod+z" },
  Command { id: :redo, label: "Redo", keys: "mod+shift+z" },
  Command { id: :help, label: "Help", keys: "?" },
]

// A Mac's delete key is Backspace.
live synonyms: List<Command<Action>> = [Command { id: :remove, label: "", keys: "backspace" }]

var listener = shortcuts.Listener()
var shows_help = false

pub fn show_help() { @shows_help = true }

pub fn press(event: KeyEvent) {
  if is_for_focused_control(event) { return }
  if @listener.press(event, @actions + @synonyms) is some(action) { run(action) }
}

// A slider keeps its arrows, and a button its space bar.
fn is_for_focused_control(event: KeyEvent) -> Bool {
  if event.key.starts_with("Arrow") { return page.exists("input:focus, [role=separator]:focus") }
  event.key == " " and page.exists("button:not(.clip):focus")
}

fn run(action: Action) {
  if dragging.is_under_way {
    if action is :cancel | :undo { dragging.cancel() }
    return
  }

  match action {
    :play => playhead.play_or_pause()
    :earlier => playhead.jump(playhead.minute - 1)
    :later => playhead.jump(playhead.minute + 1)
    :previous_day => step_date(-1)
    :next_day => step_date(1)
    :propose => planner.propose_stops()
    :lock => if selection.current is :clip(turbine, index) { commands.toggle_lock(turbine, index) }
    :remove => remove_selected()
    :cancel => if placing.kind is none { selection.clear() } else { placing.stop() }
    :undo => editor.undo_step()
    :redo => editor.redo_step()
    :help => show_help()
  }
}

fn remove_selected() {
  match selection.current {
    :nothing => {}
    :piece(piece) => commands.remove_piece(piece)
    :clip(turbine, index) => commands.remove_stop(turbine, index)
  }
}

pub view Help() {
  if not @shows_help { return }

  <dialog.Dialog class="help" aria-label="How it works" on.close={@shows_help = false}>
    <h2>"How it works"</h2>
    <div class="parts">
      <div>
        <p>
          "When the sun is low, turning blades throw flickering shadows through the neighbors’ windows. Each home has agreed to so many minutes a day. Keep them all within that, for as little lost energy as you can."
        </p>
        <ul>
          <li>"Two turbines shading one house in the same minute count as one minute."</li>
          <li>
            "A rotor flickers until it has stopped, so the hatched start of a stop spares nobody."
          </li>
          <li>
            "The faint bands on the plan are the ground that each rotor shades during the day."
          </li>
          <li>"A proposal replaces the unlocked stops, and leaves the locked ones alone."</li>
          <li>
            "A home may have so many hours a year too. Propose the year plans every date at once, and Propose stops keeps to what the other dates leave."
          </li>
          <li>
            "The arrow keys move a stop, a turbine or a house that has the focus. With Shift they move a stop’s end, and with Alt its start. Enter goes to its details."
          </li>
        </ul>
        <p class="muted">
          "The shadows are the worst case: a clear sky, flat ground, and rotors that face the sun. They count while the sun is at least {lowest_sun.to_fixed(0)}° high, out to ten rotor diameters. It’s a sketch, and no substitute for a survey."
        </p>
      </div>
      <shortcuts.Sheet commands={@actions}/>
    </div>
    <footer><button class="primary" on.click={@shows_help = false}>"Close"</button></footer>
  </dialog.Dialog>
}
