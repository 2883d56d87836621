// Proposals with no page. Each of these runs a search to its end at once.
import time { Year }
import ../rules/board { Board, Cell }
import ../rules/curfew
import ../rules/day
import ../rules/day_proposal
import ../rules/day_search { DaySearch }
import ../rules/farm { Farm }
import ../rules/flicker { Home, Rotor }
import ../rules/search
import ../rules/year_proposal
import ../rules/year_search { YearSearch }

// What Propose stops should make of a farm.
pub fn with_date_proposed(farm: Farm) -> Farm {
  var searching = DaySearch(farm)
  while searching.advance() < 100 {}
  day_proposal.propose(searching.request, searching.holds())
}

// What Propose the year should make of it, for 2027.
pub fn with_year_proposed(farm: Farm) -> Farm {
  year_proposal.propose(farm, 2027, holds_for(farm, 2027))
}

pub fn holds_for(farm: Farm, year: Year) -> List<List<Cell>> {
  var searching = YearSearch(farm, year)
  while searching.advance() < 100 {}
  searching.holds()
}

pub fn proposal_for(homes: [Home], rotors: [Rotor]) -> List<Rotor> {
  day_proposal.with_new_stops(homes, rotors, find_holds(homes, curfew.without_unlocked(rotors)))
}

// The cells that the whole search holds still, beyond what the rotors' clips already do.
pub fn find_holds(homes: [Home], rotors: [Rotor]) -> List<Cell> {
  var board = Board(homes, rotors)
  search.improve(edit board, search.usual_rounds)
  board.held_cells()
}

// Each home's minutes of flicker on the open date.
pub fn flicker_today(farm: Farm) -> List<Int> {
  day.tallies_on(farm, farm.date).map(it => it.flicker)
}
