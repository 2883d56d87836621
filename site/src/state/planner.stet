// Runs Propose stops and Propose the year in the background, each for the farm as it stood when it
// began. They work alike, and each place where they differ says why.
import time { Date, Year }
import widgets/dialog
import widgets/toasts
import ../rules/day_proposal
import ../rules/day_search { DaySearch }
import ../rules/farm { Farm }
import ../rules/year_proposal
import ../rules/year_search { YearSearch }
import ./dragging
import ./editor { Outcome }
import ./saving
import ./steps

type Period = date(Date) | year(Year)

pub data Progress { period: Text = "", percent: Int = 0 }

// One of each can be under way at once.
live for_date = proposal()
live for_year = proposal()

// These are none unless that proposal is under way.
pub live date_progress: Progress? = @for_date.progress
pub live year_progress: Progress? = @for_year.progress

pub live is_date_busy = propose_stops.running or @date_progress is not none

pub action propose_stops() {
  skip if running

  if @date_progress is not none { return }

  // A small farm's search begins on this thread, so let the button show that it's working first.
  // Another date may have been opened by then.
  date = editor.date
  await sleep(30ms)
  @for_date.carry_out(editor.undated, :date(date))
}

pub action propose_year() {
  skip if running

  if @year_progress is not none { return }

  // This replaces stops that aren't on the screen, so it asks. A yes is only for this farm.
  (farm, year) = (copy editor.undated, editor.year)
  if year_proposal.has_unlocked(farm, year) {
    agrees = await dialog.confirm(
      "Replace the unlocked stops of {year}?",
      detail: "That’s on all of its dates, and includes those drawn by hand. Locked stops and other years stay as they are.",
      accept: "Replace them",
      is_destructive: true,
    )
    if not agrees { return }
  }

  @for_year.carry_out(farm, :year(year))
}

pub fn cancel_date() { @for_date.cancel() }

pub fn cancel_year() { @for_year.cancel() }

// One proposal at a time, from the start of its search until it's saved, canceled or overtaken.
helper proposal() {
  var asked_of: Farm? = none
  var reached = Progress {}

  pub live progress: Progress? = if carry_out.running { @reached } else { none }

  live is_overtaken = carry_out.running and @asked_of != editor.undated

  pub action carry_out(farm: Farm, period: Period) {
    skip if running

    @asked_of = farm
    @reached = Progress { period: in_words(period) }
    look_for_missed_save(period)
    proposed = await find(farm, period, percent => @reached.percent = percent)

    // Saving now would call off a drag, and a move has to stand.
    while dragging.is_under_way { await sleep(50ms) }
    look_for_missed_save(period)
    if farm != editor.undated { return say_overtaken(@reached.period) }
    announce(period, editor.change((edit open) => open = proposed.on(open.date)))
  }

  pub fn cancel() {
    carry_out.stop()
    toasts.show("The proposal for {@reached.period} was canceled, and none of it was kept.")
  }

  task drop_if_overtaken {
    run while @is_overtaken

    carry_out.stop()
    say_overtaken(@reached.period)
  }
}

fn in_words(period: Period) -> Text {
  match period {
    :date(date) => "{date}"
    :year(year) => "{year}"
  }
}

// A year takes long enough for the planner to go to another tab, and for this one to miss a save
// there. So it looks before it starts, and before it ends. A date's proposal is like any other
// edit, which finds that out as it's saved.
fn look_for_missed_save(period: Period) {
  if period is :year(_) { saving.read_again() }
}

// Up to this many turbines times homes, a date's search is usually over before a worker could
// start.
const small_farm = 100

fn find(farm: Farm, period: Period, report: fn(Int)) -> Farm {
  match period {
    :date(date) => await steps.run(
      () => DaySearch(farm.on(date)),
      (edit search) => search.advance(),
      search => day_proposal.propose(search.request, search.holds()),
      report,
      is_small: farm.turbines.size * farm.houses.size <= small_farm,
    )
    :year(year) => await steps.run(
      () => YearSearch(farm, year),
      (edit search) => search.advance(),
      search => year_proposal.propose(farm, year, search.holds()),
      report,
      is_slow_to_finish: true,
    )
  }
}

fn announce(period: Period, outcome: Outcome) {
  match (period, outcome) {
    // A date's new stops speak for themselves, and the editor has said if they were overtaken.
    (:date(_), :saved | :overtaken) => {}
    (:date(_), :unchanged) => toasts.show(
      if editor.houses.all((_, house) => house.yearly_hours is none) {
        "Every home is already within its allowance, and nothing cheaper was found."
      } else {
        "Every home is already within its daily allowance, and nothing cheaper was found that doesn’t spoil the year."
      }
    )
    (:year(year), :saved) =>
      toasts.show("{year} has its stops, and every home is within its allowances.", kind: :success)
    (:year(year), :unchanged) => toasts.show(
      "Every home is already within its allowances in {year}, and nothing cheaper was found."
    )
    (:year(_), :overtaken) => say_overtaken(in_words(period))
  }
}

// This stays until it's dismissed, since the planner may be in another tab.
fn say_overtaken(period: Str) {
  toasts.show(
    "The farm changed while {period} was being proposed, so none of that proposal was kept.",
    kind: :warning,
    duration: 0s,
  )
}
