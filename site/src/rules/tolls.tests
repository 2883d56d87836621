import ../testing/parts { home, rotor }
import ./flicker { Home }

// Each home pays this toll for each minute. The rotor makes 600 kW, and takes 2 minutes to stop.
fn flicker_left(homes: [Home], toll: Int, starts_held: Bool = false) -> List<Int> {
  var board = Board(homes, [rotor([])]), rng = random.new(1)
  if starts_held {
    for cell in copy board.cells { board.hold(cell) }
  }

  for index, _ in homes { board.charge(index, minutes => minutes * toll) }
  respond(edit board, edit rng)
  List.filled_by(homes.size, index => board.flicker(index))
}

// Sparing these 20 minutes takes a stop of 22, which is 660 for each.
test "a stop is only made, or kept, if the toll pays for its run-down too" {
  (homes, starts_held) = ([home(30, [(0, 500, 520)])], each(false, true))
  expect flicker_left(homes, 659, starts_held: starts_held) == [20]
  expect flicker_left(homes, 661, starts_held: starts_held) == [0]
}

test "a stop that a daily allowance needs anyway is lengthened for less" {
  homes = [home(15, [(0, 500, 520)])]
  expect flicker_left(homes, 599, starts_held: each(false, true)) == [15]
  expect flicker_left(homes, 601, starts_held: true) == [0]
}

test "two homes' tolls pay for the minutes that they share" {
  expect flicker_left([home(60, [(0, 500, 540)]), home(60, [(0, 520, 570)])], 400) == [20, 30]
}
