// Looks for cheap stops. This is a covering problem with no quick exact answer, so it builds a good
// plan greedily, and then keeps tearing out a part and rebuilding it. Nothing here is trusted:
// day_proposal.stet checks what it finds.
import random { Rng }
import ./board { Board, Relief }
import ./flicker { Home }

// The seed is fixed, so the same farm always gets the same proposal.
const seed = 1

// On farms of up to 10 turbines, a hundred times as many rounds saved under 1% more.
pub const usual_rounds = 150

// How far a rebuild may overrate a window, which is what makes one round differ from another.
const whim = 0.6

// A stretch of minutes in which one home could be spared. Its worth is the overrun that it takes
// away for each unit of energy, at every home, so a stop that serves several homes wins.
data Window { home: Size, start: Int, end: Int, worth: F64 }

// How far the search of a board has got. Round 0 builds the first plan, and each later one starts
// from the plan that `mark` goes back to, which has this `cost`.
pub type Search { rng: Rng, rounds: Int, round: Int = 0, mark: Size = 0, cost: Int = 0 }

pub fn Search.new(rounds: Int) -> Search { Search { rng: random.new(seed), rounds } }

// It's over at 100.
pub fn Search.percent(self) -> Int { @round * 100 / (@rounds + 1) }

// Spares a home for one more window, or else ends a round and begins the next.
pub fn Search.advance(edit self, edit board: Board) {
  if best_window(edit board, edit @rng, if @round == 0 { 0.0 } else { whim }) is some(window) {
    for minute in window.start..window.end { board.spare(window.home, minute) }
    return
  }

  trim(edit board, edit @rng)
  if @round > 0 and board.cost > @cost { board.rewind(@mark) }
  @round += 1
  if @round > @rounds { return }
  (@mark, @cost) = (board.mark(), board.cost)
  for _ in 0..=@rng.below(3) { tear_out(edit board, edit @rng) }
}

// Goes on from whatever is held, and leaves every home within its allowance.
pub fn improve(edit board: Board, rounds: Int) {
  var search = Search(rounds)
  while search.percent() < 100 { search.advance(edit board) }
}

// The minutes of all the homes' passes, which is what the search's time grows with.
pub fn shadow_in(homes: [Home]) -> Int {
  homes.sum(home => home.passes.sum(pass => pass.end - pass.start))
}

// It's none once every home is within its allowance. In a village each minute of a trial touches
// many homes, so a window is only tried if it could beat the best so far.
fn best_window(edit board: Board, edit rng: Rng, noise: F64) -> Window? {
  var best: Window? = none, to_beat = -1.0
  for home, reliefs in board.reliefs() {
    for at, relief in reliefs {
      for step in [1, -1] {
        if not board.is_edge(home, relief.minute, step) { continue }
        luck = 1.0 + noise * rng.float()
        if most_worth(reliefs, at, step, board.excess(home)) * luck <= to_beat { continue }
        window = grow(edit board, home, relief.minute, step)
        if window.worth * luck > to_beat { (best, to_beat) = (window, window.worth * luck) }
      }
    }
  }

  best
}

// No window that grows from this relief is worth more. Adding up reliefs can only overrate one,
// since it misses the homes that come within on the way, and any run-downs but the earliest.
fn most_worth(reliefs: [Relief], from: Int, step: Int, longest: Int) -> F64 {
  var overrun = 0.0, cost = 0.0, most = 0.0
  for length in 0..longest {
    at = from + length * step
    if not (0 <= at < reliefs.size) { break }
    if reliefs[at].minute != reliefs[from].minute + length * step { break }
    overrun += reliefs[at].overrun
    cost += reliefs[at].cost
    most = max(most, overrun / max(cost + reliefs[min(from, at)].run_down, 1.0))
  }

  most
}

// Tries ever longer windows from one minute, forward or backward, and leaves the board as it was.
fn grow(edit board: Board, home: Size, from: Int, step: Int) -> Window {
  (mark, cost, overrun) = (board.mark(), board.cost, board.overrun)
  var best = Window { home, start: from, end: from + 1, worth: 0.0 }, minute = from
  while board.is_over(home) and board.flickers(home, minute) {
    board.spare(home, minute)

    // A window can be free, if other stops have the turbine off anyway.
    worth = F64(overrun - board.overrun) / F64(max(board.cost - cost, 1))
    if worth >= best.worth {
      best = Window { home, start: min(from, minute), end: max(from, minute) + 1, worth }
    }

    minute += step
  }

  board.rewind(mark)
  best
}

// Shortens the stops from both ends, for as long as that saves energy and leaves nobody over.
fn trim(edit board: Board, edit rng: Rng) {
  var held = board.held_cells()
  if rng.chance(0.5) { held.reverse() }
  for cell in held + held.reversed() {
    (mark, cost) = (board.mark(), board.cost)
    board.release(cell)
    if board.overrun > 0 or board.cost >= cost { board.rewind(mark) }
  }
}

// Lets go of the cells round a random one that's held, for its own rotor or for all of them.
fn tear_out(edit board: Board, edit rng: Rng) {
  held = board.held_cells()
  middle = rng.choice(held) else return
  reach = 1 << rng.below(7)
  takes_all = rng.chance(0.5)
  for cell in held {
    if (cell.minute - middle.minute).abs() < reach and (takes_all or cell.rotor == middle.rotor) {
      board.release(cell)
    }
  }
}
