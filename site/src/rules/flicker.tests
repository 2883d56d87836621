import ../testing/parts { clip, home, locked, rotor }

test "two turbines shading one home in the same minute count as one minute" {
  both = home(30, [(0, 500, 520), (1, 510, 535)])
  expect both.shaded_minutes() == 35
  expect both.flicker_minutes([rotor([]), rotor([])]) == 35

  // Stopping one of them only helps until the other's shadow arrives.
  expect both.flicker_minutes([rotor([clip(490, 540)]), rotor([])]) == 25
}

test "a slowing rotor flickers until it has stopped" {
  stopping = rotor([clip(500, 510)], run_down: 3)
  motions = [499, 500, 502, 503, 509, 510].map(minute => stopping.motion(minute))
  expect motions == [:turning, :slowing, :slowing, :still, :still, :turning]
  expect home(0, [(0, 500, 510)]).flicker_minutes([stopping]) == 3
}

test "a stop that's no longer than the run-down spares nobody, and still costs energy" {
  brief = rotor([clip(500, 503)], run_down: 3)
  expect home(0, [(0, 495, 510)]).flicker_minutes([brief]) == 15
  expect brief.lost_energy() == 1800
}

test "a rotor doesn't start again between clips that touch" {
  shaded = home(0, [(0, 502, 520)])
  expect shaded.flicker_minutes([rotor([locked(500, 510), clip(510, 520)])]) == 0
  expect shaded.flicker_minutes([rotor([locked(500, 510), clip(511, 520)])]) == 3
}

test "a home that has exactly its allowance is within it" {
  expect are_all_within([home(20, [(0, 500, 520)])], [rotor([])])
  expect not are_all_within([home(19, [(0, 500, 520)])], [rotor([])])
}

test "the energy given up is each turbine's power for as long as it's off" {
  rotors = [rotor([clip(0, 10), locked(50, 55)]), rotor([clip(5, 7)], power: 2000)]
  expect lost_energy(rotors) == 13_000
}

test "a clip is credited with the run-down that it saves the next, and not with shared minutes" {
  homes = [home(0, [(0, 500, 520)]), home(0, [(0, 500, 520), (1, 505, 530)]), home(0, [(1, 0, 9)])]
  rotors = [rotor([locked(500, 510), clip(510, 520)]), rotor([])]
  expect spared_by(homes, rotors, 0, 0) == [10, 3, 0]
  expect spared_by(homes, rotors, 0, 1) == [10, 0, 0]
}
