// Looks for a year's cheap stops, a step at a time. Nothing here is trusted: year_proposal.stet
// checks what it finds.
//
// Only the yearly allowances tie one date to another. So each gets a price for a minute of flicker,
// and the dates are planned one at a time, paying that as a toll. A price rises while its home is
// over for the year, and falls while it has hours to spare, until those hours go where stops would
// cost most. This is the method of multipliers. A last pass drops the tolls, and holds each date to
// what the others leave.
import random { Rng }
import time { Year }
import ./board { Board, Cell }
import ./curfew
import ./day
import ./farm { Farm }
import ./flicker { Home, Rotor }
import ./search
import ./tolls
import ./year { dates_in }

// The seed is fixed, so the same farm always gets the same proposal.
const seed = 1

// The passes over the year that set the prices. They've mostly settled after half of these.
const pricing_passes = 16

// A price grows this much stiffer from the first of those passes to the last. A soft one lets the
// dates trade minutes, and a stiff one brings the year's total to its allowance.
const first_stiffness = 3.0
const last_stiffness = 100.0

// Dates that have been through those passes need fewer of the search's rounds. On 20 turbines and
// 40 homes, the usual number took over twice as long, and saved under 0.1% more.
const rounds_after_pricing = 40

// A round's time grows with about the square of a date's minutes of shadow. So a date that has more
// than this many, added up over its passes, gets fewer rounds, and takes about as long.
const busy_date = 2500

// A stage is a pricing pass, or this many dates of the last pass.
const dates_per_stage = 5

// A step does a stage, or as much of it as has about this many minutes of shadow, so a page that
// has no worker isn't held up for long. In the last pass, a minute is this many times the work.
const shadow_per_step = 50_000
const last_pass_weight = 20

// `rotors` have only their locked clips, and `flicker` is what the accounts have for each home.
data Day { homes: List<Home>, rotors: List<Rotor>, held: List<Cell> = [], flicker: List<Int> }

// One home's year, in minutes. `unit` is the price of a minute of a usual turbine's power, shared
// over the minutes that the home would get with no yearly allowance.
data Account { home: Size, allowed: Int, used: Int, unit: F64, price: F64 = 0.0 }

pub type YearSearch {
  days: List<Day>,
  accounts: List<Account>,
  order: List<Size>,
  rng: Rng,
  passes: Int,
  stages_done: Int = 0,
  dates_done: Int = 0,  // In this pass.
}

pub fn YearSearch.new(farm: Farm, year: Year) -> YearSearch {
  days = dates_in(year).map(date => {
    (homes, rotors) = (day.homes_on(farm, date), curfew.without_unlocked(day.rotors_on(farm, date)))
    Day { homes, rotors, flicker: homes.map(it => min(it.flicker_minutes(rotors), it.allowance)) }
  })

  usual_power = F64(days[0].rotors.sum(rotor => rotor.power)) / F64(max(farm.turbines.size, 1))
  var accounts = List<Account>()
  for home, house in farm.houses.values() {
    hours = house.yearly_hours else continue
    used = days.sum(it => it.flicker[home])

    // Otherwise its daily allowance keeps the yearly one.
    if used > hours * 60 {
      accounts.push(Account { home, allowed: hours * 60, used, unit: usual_power / F64(used) })
    }
  }

  YearSearch {
    order: List.filled_by(days.size, index => Size(index)),
    passes: if accounts.is_empty() { 0 } else { pricing_passes },
    days,
    accounts,
    rng: random.new(seed),
  }
}

// Does the next step, and returns how far the search has got. It's over at 100.
pub fn YearSearch.advance(edit self) -> Int {
  is_pricing = @stages_done < @passes
  stage_end = if is_pricing {
    @days.size
  } else {
    min((@stages_done - @passes + 1) * dates_per_stage, @days.size)
  }

  // In the calendar's order, January would take the brunt of each change of price.
  if is_pricing and @dates_done == 0 { @rng.shuffle(edit @order) }
  var work = 0
  while @dates_done < stage_end and work < shadow_per_step {
    index = @order[@dates_done]
    if is_pricing { @pay_tolls(index) } else { @settle(index) }
    work += search.shadow_in(@days[index].homes) * if is_pricing { 1 } else { last_pass_weight }
    @dates_done += 1
  }

  if @dates_done == stage_end {
    if is_pricing {
      @set_prices()
      @dates_done = 0
    }

    @stages_done += 1
  }

  @stages_done * 100 / (@passes + @days.size.ceil_div(dates_per_stage))
}

// For each of the year's dates, the cells to hold still beyond what its locked stops do.
pub fn YearSearch.holds(self) -> List<List<Cell>> { @days.map(it => it.held) }

fn YearSearch.stiffness(self) -> F64 {
  first_stiffness * (last_stiffness / first_stiffness).pow(F64(@stages_done) / F64(@passes - 1))
}

fn YearSearch.pay_tolls(edit self, index: Size) {
  var board = @board_for(index, account => account.allowed)
  for account in @accounts {
    (room, slope) = (@room_on(index, account), @stiffness() * account.unit)
    board.charge(account.home, minutes => toll(account.price - slope * F64(room), slope, minutes))
  }

  tolls.respond(edit board, edit @rng)
  @record(index, board)
}

fn YearSearch.set_prices(edit self) {
  stiffness = @stiffness()
  for edit account in @accounts {
    rise = stiffness * account.unit * F64(account.used - account.allowed)
    account.price = max(account.price + rise, 0.0)
  }
}

// The toll for some minutes, if their price begins at `start` and rises by `slope` with each.
// They're free while it's negative.
fn toll(start: F64, slope: F64, minutes: Int) -> Int {
  (low, high) = (max(start, 0.0), max(start + slope * F64(minutes), 0.0))
  ((high * high - low * low) / (2.0 * slope)).round().to_int() else panic("a toll is a few stops")
}

// A home that's still over gets no flicker on the dates that come next, until it's within.
fn YearSearch.settle(edit self, index: Size) {
  var board = @board_for(index, account => max(@room_on(index, account), 0))
  rounds = if @passes == 0 { search.usual_rounds } else { rounds_after_pricing }
  search.improve(edit board, affordable(rounds, @days[index].homes))
  @record(index, board)
}

fn affordable(rounds: Int, homes: [Home]) -> Int {
  rounds * busy_date.pow(2) / max(search.shadow_in(homes), busy_date).pow(2)
}

// What the other dates leave of a yearly allowance. It's negative if they exceed it.
fn YearSearch.room_on(self, index: Size, account: Account) -> Int {
  account.allowed - account.used + @days[index].flicker[account.home]
}

// A year's boards would take too much memory, so each is made afresh.
fn YearSearch.board_for(self, index: Size, limit_of: fn(Account) -> Int) -> Board {
  var homes = copy @days[index].homes
  for account in @accounts {
    homes[account.home].allowance = min(homes[account.home].allowance, limit_of(account))
  }

  var board = Board(homes, @days[index].rotors)
  for cell in @days[index].held { board.hold(cell) }
  board
}

fn YearSearch.record(edit self, index: Size, board: Board) {
  edit planned = @days[index]
  for edit account in @accounts {
    account.used += board.flicker(account.home) - planned.flicker[account.home]
    planned.flicker[account.home] = board.flicker(account.home)
  }

  planned.held = board.held_cells()
}
