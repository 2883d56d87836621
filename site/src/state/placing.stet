// Putting a new turbine or house on the plan.
import ../rules/shadow { Point }
import ./editor
import ./selection
import ./viewport

pub type Kind = turbine | house

// What the next click on the plan will put there.
pub var kind: Kind? = none

pub fn toggle(chosen: Kind) {
  @kind = if @kind == chosen { none } else { chosen }
}

pub fn stop() { @kind = none }

pub fn place(chosen: Kind, at: Point) {
  // The timeline gains a row, which would otherwise shift the plan under the new piece.
  viewport.hold_still()
  var added = selection.Selection.nothing
  outcome = editor.change((edit farm) => {
    added = :piece(if chosen == :turbine { farm.add_turbine(at) } else { farm.add_house(at) })
  })

  if outcome == :saved { selection.set(added) }
  stop()
}
