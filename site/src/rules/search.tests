import ../testing/farms { crowded, large_farm, village }
import ../testing/parts { date_of, home, locked, rotor }
import ../testing/proposals { proposal_for }
import ./board
import ./day
import ./example { example_farm }
import ./flicker { Rotor, are_all_within, lost_energy }
import ./track { earliest_minute }

// How things stand after some minute: how long each rotor has been off, up to its run-down, and how
// much flicker each home has had.
data Standing { off_for: List<Int>, flicker: List<Int> }

// The exact answer, with none of the page's code. It goes through the day a minute at a time, tries
// every set of rotors switched off, and keeps the cheapest way to each standing. The locked clips
// are given, and cost nothing here.
fn least_extra_energy(homes: [Home], rotors: [Rotor]) -> Int {
  var cheapest = Map<Standing, Int>()
  cheapest[Standing { off_for: rotors.map(_ => 0), flicker: homes.map(_ => 0) }] = 0
  for minute in earliest_minute..(homes.flat_map(it => it.passes.map(pass => pass.end)).max()
      else 0) {
    given = bits(
      rotors.size,
      index => rotors[index].track.clips.any(it => it.is_locked and it.start <= minute < it.end),
    )
    useful = bits(rotors.size, index => homes.any(it => it.passes.any(pass => {
      pass.rotor == index and pass.start - rotors[index].run_down <= minute < pass.end
    })))

    shading = homes.map(
      it => bits(
        rotors.size,
        index => it.passes.any(pass => pass.rotor == index and pass.start <= minute < pass.end),
      )
    )

    var next = Map<Standing, Int>()
    for chosen in 0..1 << rotors.size {
      if (chosen & given) != 0 or (chosen & ~useful) != 0 { continue }
      cost =
        List.filled_by(rotors.size, index => ((chosen >> index) & 1) * rotors[index].power).sum()
      for standing, spent in cheapest {
        after = advance(standing, homes, rotors, chosen | given, shading) else continue
        edit least = next.get_or_insert(after, spent + cost)
        least = min(least, spent + cost)
      }
    }

    cheapest = next
  }

  cheapest.values().min() else panic("stopping every rotor always works")
}

fn bits(count: Int, is_set: fn(Int) -> Bool) -> Int {
  List.filled_by(count, index => Int(is_set(index)) << index).sum()
}

// `off` has a bit for each rotor, and so has each home's `shading`. It's none if a home goes over.
fn advance(
  before: Standing,
  homes: [Home],
  rotors: [Rotor],
  off: Int,
  shading: [Int],
) -> Standing? {
  var after = copy before, moving = 0
  for index, it in rotors {
    is_off = ((off >> index) & 1) == 1
    if not is_off or before.off_for[index] < it.run_down { moving |= 1 << index }
    after.off_for[index] = if is_off { min(before.off_for[index] + 1, it.run_down) } else { 0 }
  }

  for index, it in homes {
    if (shading[index] & moving) != 0 { after.flicker[index] += 1 }
    if after.flicker[index] > it.allowance { return none }
  }

  after
}

fn extra_energy(homes: [Home], rotors: [Rotor]) -> Int {
  lost_energy(proposal_for(homes, rotors)) - lost_energy(rotors)
}

// Three rotors and three homes over half an hour. Most rotors have a locked stop somewhere in it.
fn random_farm(edit rng: Rng) -> (List<Home>, List<Rotor>) {
  rotors = [0, 1, 2].map(_ => {
    clips = List.filled_by(rng.below(3), _ => {
      start = rng.below(30)
      locked(start, start + rng.between(1, 6))
    })

    rotor(clips, power: rng.between(1, 9), run_down: rng.below(4))
  })

  homes = [0, 1, 2].map(_ => {
    passes = [0, 1, 2].filter(_ => rng.chance(0.7)).map(index => {
      start = rng.below(20)
      (Size(index), start, start + rng.between(1, 12))
    })

    home(rng.below(9), passes)
  })

  (homes, rotors)
}

// The search is a heuristic, and two of these cost 133 for 132, and 73 for 72.
test "on 1,000 farms with locked stops, all but two proposals are the cheapest possible" {
  set_time_limit(120s)
  var rng = random.new(11), misses = 0
  for _ in 0..1000 {
    (homes, rotors) = random_farm(edit rng)
    (found, least) = (extra_energy(homes, rotors), least_extra_energy(homes, rotors))
    expect least <= found and found * 100 <= least * 102
    if found > least { misses += 1 }
  }

  expect misses <= 2
}

// The groups of homes need no rotor at the same time, so each group can be worked out by itself.
test "no plan at all is cheaper than the example's proposal" {
  set_time_limit(120s)
  moor = example_farm()
  (homes, rotors) = (day.homes_of(moor), day.rotors_of(moor))
  least = [(0, 1), (1, 2), (2, 4), (4, 5)].sum(
    ((from, to)) => least_extra_energy(homes[from..to], rotors)
  )
  expect extra_energy(homes, rotors) == least
}

// This is too large for an exact answer, but a planner would notice a stop that she could trim.
test "on a farm of 20 turbines and 40 homes, no proposed stop could be a minute shorter" {
  set_time_limit(120s)
  var large = large_farm()
  large.date = date_of(each("2027-02-10", "2027-04-20", "2027-06-21", "2027-12-21"))
  homes = day.homes_of(large)
  proposed = proposal_for(homes, day.rotors_of(large))
  expect lost_energy(proposed) > lost_energy(day.rotors_of(large))
  for index, stopped in proposed {
    shaded = homes.filter(it => it.passes.any(pass => pass.rotor == index))
    for at, stop in stopped.track.clips {
      if stop.is_locked { continue }
      for (start, end) in [(stop.start + 1, stop.end), (stop.start, stop.end - 1)] {
        var trimmed = copy proposed
        edit track = trimmed[index].track
        expect if start < end { track.reshape(at, start, end) } else { track.remove(at) }
        expect not are_all_within(shaded, trimmed)
      }
    }
  }
}

// A search that skips no trial gives these costs too.
test "skipping the trials that can't win costs the villages nothing" {
  set_time_limit(120s)
  (farm, energy) = each((village(1), 9_287), (village(4), 12_759), (crowded(), 42_705))
  expect extra_energy(day.homes_of(farm), day.rotors_of(farm)) / 60 == energy
}

test "no window is worth more than its reliefs allow, whatever is held, locked or charged" {
  set_time_limit(120s)
  var rng = random.new(5)
  for _ in 0..2000 {
    (homes, rotors) = random_farm(edit rng)
    var board = Board(homes, rotors)
    for cell in copy board.cells {
      if rng.chance(0.2) { board.hold(cell) }
    }

    for index, _ in homes {
      tenths = rng.below(9)
      if rng.chance(0.3) {
        board.charge(index, minutes => (minutes * minutes * tenths + 5) / 10)
      }
    }

    for index, reliefs in board.reliefs() {
      expect reliefs.map(it => it.minute)
        == board.shaded(index).filter(it => board.is_over(index) and board.flickers(index, it))
      for at, relief in reliefs {
        for step in [1, -1] {
          expect grow(edit board, index, relief.minute, step).worth
            <= most_worth(reliefs, at, step, board.excess(index))
        }
      }
    }
  }
}
