// Things that the planner can ask for from more than one place.
import widgets/toasts
import ../rules/day
import ../rules/flicker { lost_energy }
import ../rules/wording { energy }
import ./editor

pub action propose() {
  skip if running

  // A large farm takes a moment, so let the button show that it's working first.
  await sleep(30ms)
  if editor.change((edit farm) => day.propose_stops(edit farm)) {
    toasts.show(
      "Every home is within its allowance, for {energy(lost_energy(editor.rotors))}.",
      kind: :success,
    )
  } else {
    toasts.show("Every home is already within its allowance, and nothing cheaper was found.")
  }
}

pub fn clear_unlocked() {
  editor.change((edit farm) => {
    for id in farm.turbines.keys() { farm.set_track(id, farm.track(id).without_unlocked()) }
  })
}
