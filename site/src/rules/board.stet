// The search's scratch pad. It has a cell for each minute in which a rotor shades some home, and
// keeps the totals up to date as cells are held still and let go, so that a trial is cheap.
import ./flicker { Home, Rotor }
import ./track { earliest_minute, minutes_in_day }

pub data Cell { rotor: Size, minute: Int }

// What sparing a home for one minute would do, if nothing else changed. `overrun` is what it would
// take away, at every home. `cost` is that minute's energy less the tolls saved, and `run_down` is
// the energy of slowing down for it.
pub data Relief { minute: Int, overrun: F64, cost: F64, run_down: F64 }

// Most minutes have no shadow, and so no list, since a year's search makes thousands of boards.
type RotorRow {
  power: Int,
  run_down: Int,
  homes: List<List<Size>?>,  // For each minute, the homes in its shadow.
  is_held: List<Bool>,
  reasons_off: List<Int>,  // For each minute from the earliest, the holds and locks that need it.
}

type HomeRow {
  rotors: List<List<Size>?>,  // For each minute, the rotors that shade it.
  moving: List<Int>,          // For each minute, how many of those aren't held.
  shaded: List<Int> = [],     // The minutes that have any such rotor, in order.
  allowance: Int,
  flicker: Int = 0,
  tolls: List<Int> = [],  // For each amount of flicker, what it adds to the cost, if anything.
}

pub type Board {
  rotors: List<RotorRow>,
  homes: List<HomeRow>,
  pub readonly cells: List<Cell> = [],
  pub readonly cost: Int = 0,     // The energy given up beyond the locked clips', and any tolls.
  pub readonly overrun: Int = 0,  // The minutes over the allowance, added up over the homes.
  journal: List<Cell> = [],
}

fn for_each_minute<T: Copy>(value: T) -> List<T> { List.filled(minutes_in_day, value) }

fn RotorRow.new(rotor: Rotor) -> RotorRow {
  reasons_off = List.filled_by(
    minutes_in_day - earliest_minute,
    i => if rotor.track.is_off(i + earliest_minute) { 1 } else { 0 },
  )
  RotorRow {
    power: rotor.power,
    run_down: rotor.run_down,
    homes: for_each_minute(none),
    is_held: for_each_minute(false),
    reasons_off,
  }
}

fn HomeRow.new(home: Home) -> HomeRow {
  HomeRow { rotors: for_each_minute(none), moving: for_each_minute(0), allowance: home.allowance }
}

fn RotorRow.homes_at(self, minute: Int) -> [Size] {
  if @homes[minute] is some(homes) { homes } else { [] }
}

fn HomeRow.rotors_at(self, minute: Int) -> [Size] {
  if @rotors[minute] is some(rotors) { rotors } else { [] }
}

// The rotors' clips are taken as given, so a shadow that they already still gets no cell.
pub fn Board.new(homes: [Home], rotors: [Rotor]) -> Board {
  var board = Board {
    rotors: rotors.map(rotor => RotorRow(rotor)),
    homes: homes.map(home => HomeRow(home)),
  }

  for index, home in homes {
    for pass in home.passes {
      for minute in pass.start..pass.end {
        if not rotors[pass.rotor].is_still(minute) {
          board.add_shadow(Cell { rotor: pass.rotor, minute }, index)
        }
      }
    }
  }

  for edit row in board.homes { row.shaded.sort() }
  board.cells.sort_by(cell => (cell.rotor, cell.minute))
  board
}

fn Board.add_shadow(edit self, cell: Cell, home: Size) {
  if @rotors[cell.rotor].homes[cell.minute] is none { @cells.push(cell) }
  add_to(edit @rotors[cell.rotor].homes[cell.minute], home)
  if @homes[home].rotors[cell.minute] is none { @homes[home].shaded.push(cell.minute) }
  add_to(edit @homes[home].rotors[cell.minute], cell.rotor)
  @count_moving(home, cell.minute, 1)
}

fn add_to(edit indexes: List<Size>?, index: Size) {
  if edit indexes is some(list) { list.push(index) } else { indexes = [index] }
}

pub fn Board.home_count(self) -> Size { @homes.size }

pub fn Board.flicker(self, home: Size) -> Int { @homes[home].flicker }

// The minutes by which a home is over its allowance. It's negative if it has some to spare.
pub fn Board.excess(self, home: Size) -> Int { @homes[home].flicker - @homes[home].allowance }

pub fn Board.is_over(self, home: Size) -> Bool { @excess(home) > 0 }

pub fn Board.shaded(self, home: Size) -> [Int] { @homes[home].shaded }

// Makes a home's flicker count toward the cost, by what `toll_for` gives for so many minutes. Apart
// from rounding, no minute may cost less than the one before.
pub fn Board.charge(edit self, home: Size, toll_for: fn(Int) -> Int) {
  require @homes[home].tolls.is_empty()

  edit row = @homes[home]
  row.tolls = List.filled_by(row.shaded.size + 1, toll_for)
  @cost += row.tolls[row.flicker]
}

pub fn Board.pays_toll(self, home: Size) -> Bool {
  row = @homes[home]
  not row.tolls.is_empty() and row.tolls[row.flicker] > 0
}

pub fn Board.flickers(self, home: Size, minute: Int) -> Bool {
  0 <= minute < minutes_in_day and @homes[home].moving[minute] > 0
}

pub fn Board.is_held(self, cell: Cell) -> Bool { @rotors[cell.rotor].is_held[cell.minute] }

pub fn Board.held_cells(self) -> List<Cell> { @cells.filter(cell => @is_held(cell)) }

// A good window nearly always has an edge where something changes, so only those that grow from
// such a minute are tried. `step` is 1 for one that grows forward, or else -1.
pub fn Board.is_edge(self, home: Size, minute: Int, step: Int) -> Bool {
  behind = minute - step
  @flickers(home, minute) and not (@flickers(home, behind) and @is_alike(home, minute, behind))
}

// Whether the same rotors shade this home in both minutes, and each is doing just the same.
fn Board.is_alike(self, home: Size, minute: Int, other: Int) -> Bool {
  @homes[home].rotors_at(minute) == @homes[home].rotors_at(other)
    and @homes[home].rotors_at(minute).all(rotor => {
      row = @rotors[rotor]
      row.is_held[minute] == row.is_held[other]
        and row.homes_at(minute) == row.homes_at(other)
        and row.reasons_off[minute - earliest_minute] == row.reasons_off[other - earliest_minute]
    })
}

// For each home, a relief for each minute in which it flickers, or none if it isn't over.
pub fn Board.reliefs(self) -> List<List<Relief>> {
  // Neighbors are mostly shaded by the same rotors, and then have the same relief.
  var latest = List<(Size, Relief)?>.filled(minutes_in_day, none)
  var found = List.filled(@homes.size, List<Relief>())
  for home, row in @homes {
    if not @is_over(home) { continue }
    for minute in row.shaded {
      if row.moving[minute] == 0 { continue }
      if latest[minute] is some((other, relief))
          and @homes[other].rotors[minute] == row.rotors[minute] {
        found[home].push(relief)
      } else {
        relief = @relief(home, minute)
        found[home].push(relief)
        latest[minute] = (home, relief)
      }
    }
  }

  found
}

fn Board.relief(self, home: Size, minute: Int) -> Relief {
  var overrun = 0, cost = 0, run_down = 0, stilled = List.filled(@homes.size, 0)
  for index in @homes[home].rotors_at(minute) {
    rotor = @rotors[index]
    if rotor.is_held[minute] { continue }
    for off in minute - rotor.run_down..=minute {
      if rotor.reasons_off[off - earliest_minute] > 0 { continue }
      if off == minute { cost += rotor.power } else { run_down += rotor.power }
    }

    for other in rotor.homes_at(minute) {
      row = @homes[other]
      stilled[other] += 1
      if stilled[other] < row.moving[minute] { continue }
      if @is_over(other) { overrun += 1 }

      // Tolls are rounded, so the next minute that's spared may save one more than this.
      if not row.tolls.is_empty() {
        cost -= row.tolls[row.flicker] - row.tolls[row.flicker - 1] + 1
      }
    }
  }

  Relief { minute, overrun: F64(overrun), cost: F64(cost), run_down: F64(run_down) }
}

// Holds every rotor that shades the home in this minute, since it's no use to stop only some.
pub fn Board.spare(edit self, home: Size, minute: Int) {
  for i in 0..@homes[home].rotors_at(minute).size {
    @hold(Cell { rotor: @homes[home].rotors_at(minute)[i], minute })
  }
}

pub fn Board.hold(edit self, cell: Cell) {
  if not @is_held(cell) { @toggle(cell) }
}

pub fn Board.release(edit self, cell: Cell) {
  if @is_held(cell) { @toggle(cell) }
}

// A point that `rewind` can go back to.
pub fn Board.mark(self) -> Size { @journal.size }

pub fn Board.rewind(edit self, mark: Size) {
  while @journal.size > mark and @journal.pop() is some(cell) { @flip(cell) }
}

fn Board.toggle(edit self, cell: Cell) {
  @journal.push(cell)
  @flip(cell)
}

fn Board.flip(edit self, cell: Cell) {
  edit row = @rotors[cell.rotor]
  change = if row.is_held[cell.minute] { -1 } else { 1 }
  row.is_held[cell.minute] = change > 0
  for minute in cell.minute - row.run_down..=cell.minute {
    edit reasons = row.reasons_off[minute - earliest_minute]
    if reasons == 0 or reasons + change == 0 { @cost += change * row.power }
    reasons += change
  }

  for i in 0..@rotors[cell.rotor].homes_at(cell.minute).size {
    @count_moving(@rotors[cell.rotor].homes_at(cell.minute)[i], cell.minute, -change)
  }
}

fn Board.count_moving(edit self, home: Size, minute: Int, change: Int) {
  edit row = @homes[home]
  if row.moving[minute] == 0 or row.moving[minute] + change == 0 {
    (before, after) = (row.flicker, row.flicker + change)
    @overrun += max(after - row.allowance, 0) - max(before - row.allowance, 0)
    if not row.tolls.is_empty() { @cost += row.tolls[after] - row.tolls[before] }
    row.flicker = after
  }

  row.moving[minute] += change
}
