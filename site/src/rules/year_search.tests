import ../testing/farms { village, with_hours }
import ../testing/parts { clip, date_of, home, track_of }
import ../testing/proposals { find_holds, holds_for }
import ./farm { Hours, House, Model, Turbine }
import ./flicker { lost_energy }
import ./shadow { Point }
import ./sun { Location }

// What the search's own stops give, in kWh and in each home's minutes. No date may be over.
fn outcome(farm: Farm) -> (Int, List<Int>) {
  var energy = 0, flicker = List.filled(farm.houses.size, 0)
  for index, held in holds_for(farm, 2027) {
    date = dates_in(2027)[index]
    var rotors = day.rotors_on(farm, date)
    for cell in held {
      curfew.hold_still(edit rotors, cell.rotor, cell.minute, cell.minute + 1)
    }

    energy += lost_energy(rotors)
    for at, shaded in day.homes_on(farm, date) {
      expect shaded.flicker_minutes(rotors) <= shaded.allowance
      flicker[at] += shaded.flicker_minutes(rotors)
    }
  }

  (energy / 60, flicker)
}

test "if no yearly allowance is in the way, each date gets what it would by itself" {
  moor = with_hours([each(none, 8784)])
  expect holds_for(moor, 2027)
    == dates_in(2027).map(date => find_holds(day.homes_on(moor, date), day.rotors_on(moor, date)))
}

// To compare, lowering the daily allowances until the years fit costs about 696,000 kWh.
test "the example's homes spend their 30 hours where stops would cost most" {
  (energy, flicker) = outcome(with_hours([30, 30, 30, 30, 30]))
  expect energy <= 640_000 and flicker.all(minutes => minutes <= 1800)
}

test "the search keeps every yearly allowance by itself, however tight, in any wind" {
  set_time_limit(120s)
  hours: List<Hours?> = each([0, 1, none, 8, 0], [1, 1, 1, 1, 1], [none, 41, 2, none, 29])
  var moor = with_hours(hours)
  moor.wind = each(4, 25)
  for index, minutes in outcome(moor).1 { expect minutes <= (hours[index] else 8784) * 60 }
}

test "progress never goes back, and ends at 100" {
  var searching = YearSearch(with_hours([each(none, 30)]), 2028), percent = 0
  while percent < 100 {
    next = searching.advance()
    expect percent <= next <= percent + 2
    percent = next
  }

  expect percent == 100 and searching.holds().size == 366
}

// Three turbines and four homes, anywhere from pole to pole, with some stops locked.
fn random_farm(edit rng: Rng) -> Farm {
  var farm = Farm(
    Location {
      latitude: F64(rng.between(-90, 90)),
      longitude: 0.0,
      clock_offset: F64(rng.between(-12, 14)),
    },
    date_of("2027-01-01"),
    turbines: [1, 2, 3].map(number => Turbine {
      name: "T{number}",
      place: random_place(edit rng),
      model: Model.all[rng.below(3)],
      run_down: rng.between(0, 10),
    }),
  )

  farm.wind = rng.between(4, 12)
  for id in 1..=4 {
    yearly_hours: Hours? = if rng.chance(0.8) { rng.below(60) } else { none }
    farm.houses[id] = House {
      name: "H",
      place: random_place(edit rng),
      allowance: rng.below(90),
      yearly_hours,
    }
  }

  for date in rng.sample(dates_in(2027), 30) {
    (id, start) = (rng.between(1, 3), rng.between(-10, 1200))
    farm.date = date
    farm.set_track(id, track_of([clip(start, start + rng.between(1, 240))]))
    farm.set_locked(id, 0, true)
  }

  farm
}

fn random_place(edit rng: Rng) -> Point {
  Point { east: rng.between(-500, 500), north: rng.between(-500, 500) }
}

// The daily allowances of the homes that have yearly ones, each lowered until its year fits.
fn with_lower_allowances(farm: Farm) -> Farm {
  var lowered = copy farm
  tallies = dates_in(2027).map(date => day.tallies_on(farm, date))
  for index, id in farm.houses.keys() {
    edit house = lowered.houses[id]
    hours = house.yearly_hours.take() else continue
    while tallies.sum(it => min(it[index].flicker, house.allowance)) > hours * 60 {
      house.allowance -= 1
    }
  }

  lowered
}

test "on 20 farms, it keeps every allowance, and costs no more than lower daily allowances would" {
  set_time_limit(120s)
  var rng = random.new(each(0..20))
  farm = random_farm(edit rng)
  (energy, flicker) = outcome(farm)
  for index, house in farm.houses.values() {
    expect flicker[index] <= (house.yearly_hours else 8784) * 60
  }

  expect energy <= outcome(with_lower_allowances(farm)).0
}

test "a date gets fewer rounds only once it has very many shadows" {
  shaded = home(30, [(0, 0, 1000), (1, 0, 250)])
  expect [0, 2, 4].map(count => affordable(40, List.filled(count, shaded))) == [40, 40, 10]
}

test "a village's step is only a part of a stage, whether or not it sets prices" {
  set_time_limit(120s)
  var farm = village(1)
  farm.houses[1].yearly_hours = each(none, 30)
  var searching = YearSearch(farm, 2027)
  expect searching.advance() == 0 and searching.stages_done == 0 and searching.dates_done > 0
}
