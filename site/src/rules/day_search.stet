// Looks for the open date's stops, a step at a time.
import ./board { Board }
import ./curfew
import ./day { are_limited_homes_of }
import ./farm { Farm, only_open_stops_differ }
import ./farm_rules { is_within_allowances }
import ./flicker { Home }
import ./limits { keeps_limits }
import ./search { Search }
import ./stops { keeps_locks }

// A step looks over about this many minutes of shadow, which is enough to finish a small farm.
const shadow_per_step = 500_000

// The homes are kept, since their limits may take a whole year to work out.
pub type DaySearch { farm: Farm, homes: List<Home>, board: Board, search: Search }
  claim are_limited_homes_of(@farm, @homes)

pub fn DaySearch.new(farm: Farm) -> DaySearch {
  homes = day.limited_homes(farm)
  board = Board(homes, curfew.without_unlocked(day.rotors_of(farm)))
  DaySearch { farm, homes, board, search: Search(search.usual_rounds) }
}

// Does the next step, and returns how far the search has got. It's over at 100.
pub fn DaySearch.advance(edit self) -> Int {
  for _ in 0..=shadow_per_step / max(search.shadow_in(@homes), 1) {
    if @search.percent() == 100 { break }
    @search.advance(edit @board)
  }

  @search.percent()
}

// The farm with the stops that have been found, or safe ones if the search hasn't got far enough.
pub fn DaySearch.proposed(self) -> Farm {
  claim is_within_allowances(result, @farm.date) and keeps_limits(@farm, result)
  claim keeps_locks(@farm.stops, result.stops) and only_open_stops_differ(@farm, result)

  var changed = copy @farm
  day.propose_stops(edit changed, @homes, @board.held_cells())
  changed
}
