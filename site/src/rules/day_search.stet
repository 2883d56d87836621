// Looks for the open date's cheap stops, a step at a time. Nothing here is trusted:
// day_proposal.stet checks what it finds.
import ./board { Board, Cell }
import ./curfew
import ./day
import ./day_proposal { Request }
import ./farm { Farm }
import ./search { Search }

// A step looks over about this many minutes of shadow, which is enough to finish a small farm.
const shadow_per_step = 500_000

pub type DaySearch { pub readonly request: Request, board: Board, search: Search }
  // So what a proposal promises of its request's farm is about the farm that the search was given.
  claim every method { identical(@request, old @request) }

pub fn DaySearch.new(farm: Farm) -> DaySearch {
  claim identical(result.request.farm, farm)

  request = Request(farm)
  board = Board(request.homes, curfew.without_unlocked(day.rotors_of(farm)))
  DaySearch { request, board, search: Search(search.usual_rounds) }
}

// Does the next step, and returns how far the search has got. It's over at 100.
pub fn DaySearch.advance(edit self) -> Int {
  for _ in 0..=shadow_per_step / max(search.shadow_in(@request.homes), 1) {
    if @search.percent() == 100 { break }
    @search.advance(edit @board)
  }

  @search.percent()
}

pub fn DaySearch.holds(self) -> List<Cell> { @board.held_cells() }
