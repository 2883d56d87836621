import random
import ../testing/parts { clip, date_of, home, locked, rotor, track_of }
import ../testing/proposals { find_holds, proposal_for, with_date_proposed }
import ./example { example_farm }
import ./flicker { RunDown }

test "a stop is just long enough, and allows for the run-down" {
  proposed = proposal_for([home(30, [(0, 500, 540)])], [rotor([], run_down: 3)])
  expect proposed[0].track.clips.map(stop => stop.minutes()) == [13]
}

test "one stop serves two homes where their shadows overlap" {
  homes = [home(30, [(0, 500, 540)]), home(30, [(0, 530, 570)])]
  expect proposal_for(homes, [rotor([])])[0].track.clips == [clip(528, 540)]
}

test "the smaller turbine is stopped, and not while another shades the home anyway" {
  homes = [home(30, [(0, 500, 520), (1, 515, 540)])]
  proposed = proposal_for(homes, [rotor([], power: 3000), rotor([], power: 800)])
  expect proposed[0].track.clips.is_empty()
  expect lost_energy(proposed) == 12 * 800
  expect proposed[1].track.clips[0].start >= 518
}

test "a locked clip is kept, and built on to save a second run-down" {
  proposed = proposal_for([home(20, [(0, 500, 540)])], [rotor([locked(490, 510), clip(100, 200)])])
  expect proposed[0].track.clips == [locked(490, 510), clip(510, 520)]
}

test "stops that aren't needed are taken away" {
  proposed = proposal_for([home(40, [(0, 500, 540)])], [rotor([clip(500, 540), locked(1, 2)])])
  expect proposed[0].track.clips == [locked(1, 2)]
  expect proposal_for([], []).is_empty()
}

test "a plan that's already as cheap as any is left as it is" {
  for start in [498, 507, 528] {
    own = [rotor([clip(start, start + 12)])]
    expect proposal_for([home(30, [(0, 500, 540)])], own) == own
  }
}

test "a proposal goes to the right turbines after one has been removed" {
  var moor = example_farm()
  moor.remove(:turbine(2))
  moor = with_date_proposed(moor)
  expect are_all_within(day.homes_of(moor), day.rotors_of(moor))
  expect moor.track(1).clips == [locked(530, 550)]
  expect moor.track(2).clips.is_empty() and not moor.track(4).clips.is_empty()
}

test "a proposal follows the turbines' ids, in whatever order they were added" {
  var moor = example_farm()
  first = copy moor.turbines[1]
  moor.remove(:turbine(1))
  expect moor.add_turbine(first.place) == :turbine(1) and moor.turbines.keys() == [2, 3, 4, 1]
  moor.houses[1].allowance = 0
  moor = with_date_proposed(moor)
  expect moor.track(1).clips == [clip(507, 555)]
}

test "a proposal changes nothing but the unlocked stops of its own date" {
  var moor = example_farm()
  moor.set_track(3, track_of([clip(100, 200)]))
  moor.date = date_of("2027-12-21")
  moor.set_track(4, track_of([clip(100, 200)]))
  before = copy moor
  moor = with_date_proposed(moor)
  expect not moor.track(4).is_off(150) and not moor.track(4).clips.is_empty()

  moor.clear_unlocked()
  moor.set_track(4, track_of([clip(100, 200)]))
  expect moor == before
}

type Few = Int where 0 <= it <= 40
type Which = Int where 0 <= it <= 2

// The proof holds even if the search fails, but then the planner would get a blanket curfew.
test "the search keeps every allowance by itself" (
  shadows: [(Which, Which, Few, Few)],
  locks: [(Which, Few, Few)],
  allowances: (Few, Few, Few),
  run_down: RunDown,
  is_late: Bool,
) {
  from = if is_late { 1359 } else { 0 }
  homes = [(0, allowances.0), (1, allowances.1), (2, allowances.2)].map(((index, allowance)) => {
    own = shadows.filter(shadow => shadow.0 == index)
    home(
      allowance,
      own.map(
        ((_, which, start, length)) => (Size(which), from + start, from + start + length + 1)
      ),
    )
  })

  rotors = [0, 1, 2].map(index => {
    clips = locks
      .filter(lock => lock.0 == index)
      .map(((_, start, length)) => locked(from + start, from + start + length + 1))
    rotor(clips, power: 500 + 400 * index, run_down: if index == 0 { 1 } else { run_down })
  })

  expect are_all_within(homes, curfew.with_holds(rotors, find_holds(homes, rotors)))
}

const span = 6

// Tries every way to switch two rotors off and on in a few minutes, with none of the page's code.
fn least_energy(homes: [Home], rotors: [Rotor]) -> Int {
  var least = Int.max_value()
  for first in 0..1 << span {
    for second in 0..1 << span {
      still = [first, second]
      is_enough = homes.all(it => minutes_of_flicker(it, still) <= it.allowance)
      if is_enough {
        least = min(least, energy_to_hold(rotors[0], first) + energy_to_hold(rotors[1], second))
      }
    }
  }

  least
}

// Bit n of `still[r]` says that rotor r is still in minute n.
fn minutes_of_flicker(shaded: Home, still: [Int]) -> Int {
  var bits = 0
  for pass in shaded.passes {
    bits |= ((1 << pass.end) - (1 << pass.start)) & ~still[pass.rotor]
  }

  u64(bits).count_ones()
}

fn energy_to_hold(stopped: Rotor, still: Int) -> Int {
  var off = 0
  for shift in 0..=stopped.run_down { off |= still << shift }
  stopped.power * u64(off).count_ones()
}

test "on 150 small farms, no plan at all is cheaper than the proposal" {
  set_time_limit(120s)
  var rng = random.new(7)
  for _ in 0..150 {
    rotors = [0, 1].map(_ => rotor([], power: rng.between(1, 9), run_down: rng.below(3)))
    homes = [0, 1, 2].map(
      _ => home(
        rng.below(4),
        [0, 1].map(index => {
          start = rng.below(span)
          (Size(index), start, start + 1 + rng.below(span - start))
        }),
      )
    )

    expect lost_energy(proposal_for(homes, rotors)) == least_energy(homes, rotors)
  }
}
