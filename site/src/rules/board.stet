// The search's scratch pad. It has a cell for each minute in which a rotor shades some home, and
// keeps the totals up to date as cells are held still and let go, so that a trial is cheap.
import ./flicker { Home, Rotor }
import ./track { earliest_minute, minutes_in_day }

pub data Cell { rotor: Size, minute: Int }

type RotorRow {
  power: Int,
  run_down: Int,
  homes: List<List<Size>>,  // For each minute, the homes in its shadow.
  is_held: List<Bool>,
  reasons_off: List<Int>,  // For each minute from the earliest, the holds and locks that need it.
}

type HomeRow {
  rotors: List<List<Size>>,  // For each minute, the rotors that shade it.
  moving: List<Int>,  // For each minute, how many of those aren't held.
  excess: Int,  // Its flicker less its allowance, which is negative if it has some to spare.
}

pub type Board {
  rotors: List<RotorRow>,
  homes: List<HomeRow>,
  pub readonly cells: List<Cell> = [],
  pub readonly cost: Int = 0,     // The energy given up, beyond what the locked clips already cost.
  pub readonly overrun: Int = 0,  // The minutes over the allowance, added up over the homes.
  journal: List<Cell> = [],
}

fn for_each_minute<T: Copy>(value: T) -> List<T> { List.filled(minutes_in_day, value) }

fn RotorRow.new(rotor: Rotor) -> RotorRow {
  reasons_off = List.filled_by(
    minutes_in_day - earliest_minute,
    i => if rotor.track.is_off(i + earliest_minute) { 1 } else { 0 },
  )
  RotorRow {
    power: rotor.power,
    run_down: rotor.run_down,
    homes: for_each_minute(List<Size>()),
    is_held: for_each_minute(false),
    reasons_off,
  }
}

fn HomeRow.new(home: Home) -> HomeRow {
  HomeRow {
    rotors: for_each_minute(List<Size>()),
    moving: for_each_minute(0),
    excess: -home.allowance,
  }
}

// The rotors' clips are taken as given, so a shadow that they already still gets no cell.
pub fn Board.new(homes: [Home], rotors: [Rotor]) -> Board {
  var board = Board {
    rotors: rotors.map(rotor => RotorRow(rotor)),
    homes: homes.map(home => HomeRow(home)),
  }

  for index, home in homes {
    for pass in home.passes {
      for minute in pass.start..pass.end {
        if not rotors[pass.rotor].is_still(minute) {
          board.add_shadow(Cell { rotor: pass.rotor, minute }, index)
        }
      }
    }
  }

  board.cells.sort_by(cell => (cell.rotor, cell.minute))
  board
}

fn Board.add_shadow(edit self, cell: Cell, home: Size) {
  if @rotors[cell.rotor].homes[cell.minute].is_empty() { @cells.push(cell) }
  @rotors[cell.rotor].homes[cell.minute].push(home)
  @homes[home].rotors[cell.minute].push(cell.rotor)
  @count_moving(home, cell.minute, 1)
}

pub fn Board.home_count(self) -> Size { @homes.size }

pub fn Board.is_over(self, home: Size) -> Bool { @homes[home].excess > 0 }

pub fn Board.flickers(self, home: Size, minute: Int) -> Bool {
  0 <= minute < minutes_in_day and @homes[home].moving[minute] > 0
}

pub fn Board.is_held(self, cell: Cell) -> Bool { @rotors[cell.rotor].is_held[cell.minute] }

// Whether the same rotors shade this home in both minutes, and each is doing just the same.
pub fn Board.is_alike(self, home: Size, minute: Int, other: Int) -> Bool {
  @homes[home].rotors[minute] == @homes[home].rotors[other]
    and @homes[home].rotors[minute].all(rotor => {
      row = @rotors[rotor]
      row.is_held[minute] == row.is_held[other]
        and row.homes[minute] == row.homes[other]
        and row.reasons_off[minute - earliest_minute] == row.reasons_off[other - earliest_minute]
    })
}

// Holds every rotor that shades the home in this minute, since it's no use to stop only some.
pub fn Board.spare(edit self, home: Size, minute: Int) {
  for i in 0..@homes[home].rotors[minute].size {
    cell = Cell { rotor: @homes[home].rotors[minute][i], minute }
    if not @is_held(cell) { @toggle(cell) }
  }
}

pub fn Board.release(edit self, cell: Cell) {
  if @is_held(cell) { @toggle(cell) }
}

// A point that `rewind` can go back to.
pub fn Board.mark(self) -> Size { @journal.size }

pub fn Board.rewind(edit self, mark: Size) {
  while @journal.size > mark and @journal.pop() is some(cell) { @flip(cell) }
}

fn Board.toggle(edit self, cell: Cell) {
  @journal.push(cell)
  @flip(cell)
}

fn Board.flip(edit self, cell: Cell) {
  edit row = @rotors[cell.rotor]
  change = if row.is_held[cell.minute] { -1 } else { 1 }
  row.is_held[cell.minute] = change > 0
  for minute in cell.minute - row.run_down..=cell.minute {
    edit reasons = row.reasons_off[minute - earliest_minute]
    if reasons == 0 or reasons + change == 0 { @cost += change * row.power }
    reasons += change
  }

  for i in 0..@rotors[cell.rotor].homes[cell.minute].size {
    @count_moving(@rotors[cell.rotor].homes[cell.minute][i], cell.minute, -change)
  }
}

fn Board.count_moving(edit self, home: Size, minute: Int, change: Int) {
  edit row = @homes[home]
  if row.moving[minute] == 0 or row.moving[minute] + change == 0 {
    @overrun += max(row.excess + change, 0) - max(row.excess, 0)
    row.excess += change
  }

  row.moving[minute] += change
}
