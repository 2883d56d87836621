// Each turbine has its own name, since that's all that the CSV has to tell them apart by.
import unicode
import ./farm { Name, Turbine }

// Names that have the same key are the same. Capitals, and spaces at either end, make no
// difference.
fn key_of(name: Str) -> Text { unicode.name_key(name) }

pub fn are_same(a: Str, b: Str) -> Bool { key_of(a) == key_of(b) }

pub fn is_taken(turbines: Map<Int, Turbine>, name: Str, apart_from: Int? = none) -> Bool {
  turbines.any((id, turbine) => apart_from != id and are_same(turbine.name, name))
}

// Whether one of the first `count` turbines has the same name as the one at this index.
pub spec fn has_namesake(turbines: Map<Int, Turbine>, index: Int, count: Int) -> Bool {
  any i in 0..count {
    are_same(turbines.value_at(i).name, turbines.value_at(index).name)
  }
}

// The first to have a name keeps it. Each later one gains the lowest number that's free, from 2 up.
pub fn tell_apart(edit turbines: Map<Int, Turbine>) {
  claim every id, turbine in turbines {
    every other_id, other in turbines { id == other_id or not are_same(turbine.name, other.name) }
  }

  // Nothing changes but names, and the first to have a name keeps it.
  claim turbines.keys() == old turbines.keys()
  claim every id, turbine in old turbines {
    turbines[id] == Turbine { ..turbine, name: turbines[id].name }
  }

  claim every i in 0..turbines.size {
    if not has_namesake(old turbines, i, i) { turbines.value_at(i) == (old turbines).value_at(i) }
  }

  var taken = Set.of(turbines.values().map(it => key_of(it.name))), seen = Set<Text>()
  for index, id in turbines.keys() {
    invariant every i in 0..turbines.size { taken.has(key_of(turbines.value_at(i).name)) }
    invariant every i in 0..index { seen.has(key_of(turbines.value_at(i).name)) }
    invariant every later in 0..index {
      every earlier in 0..later {
        not are_same(turbines.value_at(earlier).name, turbines.value_at(later).name)
      }
    }

    invariant every i in 0..turbines.size {
      if i >= index or not has_namesake(old turbines, i, i) {
        turbines.value_at(i) == (old turbines).value_at(i)
      }
    }

    invariant every i in index..turbines.size {
      if seen.has(key_of(turbines.value_at(i).name)) { has_namesake(old turbines, i, index) }
    }

    edit turbine = turbines[id]
    if seen.has(key_of(turbine.name)) { turbine.name = numbered(turbine.name, taken) }
    _ = taken.add(key_of(turbine.name))
    _ = seen.add(key_of(turbine.name))
  }
}

fn numbered(name: Name, taken: Set<Text>) -> Name {
  claim not taken.has(key_of(result))

  var number = 2
  while taken.has(key_of("{name} ({number})")) { number += 1 }
  "{name} ({number})"
}
