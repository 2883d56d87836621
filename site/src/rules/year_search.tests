import ./example { example_farm }
import ./farm { Hours }
import ./flicker { lost_energy }

pub fn holds_for(farm: Farm, year: Year) -> List<List<Cell>> {
  var searching = YearSearch(farm, year)
  while searching.advance() < 100 {}
  searching.holds()
}

pub fn with_hours(hours: [Hours?]) -> Farm {
  var moor = example_farm()
  for index, allowed in hours { moor.houses[index + 1].yearly_hours = allowed }
  moor
}

// What the search's own stops give, in kWh and in each home's minutes. No date may be over.
fn outcome(farm: Farm) -> (Int, List<Int>) {
  var energy = 0, flicker = List.filled(farm.houses.size, 0)
  for index, held in holds_for(farm, 2027) {
    date = dates_in(2027)[index]
    var rotors = day.rotors_on(farm, date)
    for cell in held {
      curfew.hold_still(edit rotors, cell.rotor, cell.minute, cell.minute + 1)
    }

    energy += lost_energy(rotors)
    for at, home in day.homes_on(farm, date) {
      expect home.flicker_minutes(rotors) <= home.allowance
      flicker[at] += home.flicker_minutes(rotors)
    }
  }

  (energy / 60, flicker)
}

test "if no yearly allowance is in the way, each date gets what it would by itself" {
  moor = with_hours([each(none, 8784)])
  expect holds_for(moor, 2027) == dates_in(2027)
    .map(date => search.find_holds(day.homes_on(moor, date), day.rotors_on(moor, date)))
}

// The owner found a plan for 648,679 kWh, and lowering the daily allowances costs about 696,000.
test "the example's homes spend their 30 hours where stops would cost most" {
  (energy, flicker) = outcome(with_hours([30, 30, 30, 30, 30]))
  expect energy <= 640_000 and flicker.all(minutes => minutes <= 1800)
}

test "the search keeps every yearly allowance by itself, however tight, in any wind" {
  set_time_limit(120s)
  hours: List<Hours?> = each([0, 1, none, 8, 0], [1, 1, 1, 1, 1], [none, 41, 2, none, 29])
  var moor = with_hours(hours)
  moor.wind = each(4, 25)
  for index, minutes in outcome(moor).1 { expect minutes <= (hours[index] else 8784) * 60 }
}

test "progress never goes back, and ends at 100" {
  var searching = YearSearch(with_hours([each(none, 30)]), 2028), percent = 0
  while percent < 100 {
    next = searching.advance()
    expect percent <= next <= percent + 2
    percent = next
  }

  expect percent == 100 and searching.holds().size == 366
}
