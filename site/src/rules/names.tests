import ./shadow { Point }

fn told_apart(names: [Text]) -> List<Text> {
  var turbines = Map<Int, Turbine>()
  for index, name in names {
    turbines[100 - index] = Turbine { name: "{name}", place: Point { east: 0, north: 0 } }
  }

  tell_apart(edit turbines)
  turbines.values().map(it => "{it.name}")
}

expect told_apart([]).is_empty()
expect told_apart(["A", "B", "a", "B", "A"]) == ["A", "B", "a (2)", "B (2)", "A (3)"]
expect told_apart(["A", "A", "a (2)", "A (2)"]) == ["A", "A (3)", "a (2)", "A (2) (2)"]
expect told_apart(["A", " A"]) == ["A", " A (2)"]

const spellings: List<Text> = ["T3", "t3", " T3", "T3 ", "T3 (2)", "t3 (3)", "T3 (2) (2)", "T4"]

fn plainly(name: Str) -> Text { name.trim().lower_ascii() }

// The check below is cubic.
type Picks = List<u8> where it.size <= 30

test "names that clash are numbered as the rule says" (picks: Picks) {
  given = picks.map(pick => copy spellings[pick % 8])
  renamed = told_apart(given)
  for index, name in given {
    if not given[..index].any(earlier => plainly(earlier) == plainly(name)) {
      expect renamed[index] == name
      continue
    }

    others = (renamed[..index] + given[index + 1..]).map(other => plainly(other))
    numbered = List.filled_by(given.size, i => "{name} ({i + 2})")
    expect numbered.first_where(it => not others.has(plainly(it))) == renamed[index]
  }
}
