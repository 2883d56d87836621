// Fits one date's stops to the tolls on its homes' flicker. A stop is worth having, even if no
// daily allowance needs it, when it saves more in tolls than it gives up in energy.
import random { Rng }
import ./board { Board, Cell }
import ./search
import ./track { minutes_in_day }

// Leaves every home within its daily allowance.
pub fn respond(edit board: Board, edit rng: Rng) {
  for cell in board.held_cells() {
    for step in [1, -1] {
      if not is_held_at(board, cell.rotor, cell.minute - step) { shorten(edit board, cell, step) }
    }
  }

  var homes = List.filled_by(board.home_count(), home => Size(home))
  rng.shuffle(edit homes)
  for home in homes {
    if not board.pays_toll(home) { continue }
    for minute in copy board.shaded(home) {
      for step in [1, -1] {
        if board.is_edge(home, minute, step) { lengthen(edit board, home, minute, step) }
      }
    }
  }

  search.improve(edit board, 0)
}

fn is_held_at(board: Board, rotor: Size, minute: Int) -> Bool {
  0 <= minute < minutes_in_day and board.is_held(Cell { rotor, minute })
}

// Lets go of as much of a stop as pays best, from one end. It may only pay to drop all of it, which
// saves the run-down too.
fn shorten(edit board: Board, end: Cell, step: Int) {
  overrun = board.overrun
  var best = board.mark(), least = board.cost, minute = end.minute
  while is_held_at(board, end.rotor, minute) {
    board.release(Cell { ..end, minute })
    if board.overrun > overrun { break }
    if board.cost < least { (best, least) = (board.mark(), board.cost) }
    minute += step
  }

  board.rewind(best)
}

// Spares a home for as long as pays best, from one minute, forward or backward.
fn lengthen(edit board: Board, home: Size, from: Int, step: Int) {
  var best = board.mark(), least = board.cost, minute = from
  while board.flickers(home, minute) and board.pays_toll(home) {
    board.spare(home, minute)
    if board.cost < least { (best, least) = (board.mark(), board.cost) }
    minute += step
  }

  board.rewind(best)
}
