import ../testing/farms { village }
import ../testing/proposals { find_holds }
import ./example { example_farm }

test "the example takes one step" {
  var searching = DaySearch(example_farm())
  expect searching.advance() == 100
}

test "a village's progress never goes back, and its stops don't depend on where the steps end" {
  farm = village(1)
  var searching = DaySearch(farm), percent = 0
  while percent < 100 {
    next = searching.advance()
    expect percent <= next <= percent + 10
    percent = next
  }

  expect searching.holds() == find_holds(searching.request.homes, day.rotors_of(farm))
}
