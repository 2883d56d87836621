// Proposes a year's stops in the background, for the farm as it stood when that was asked for.
import time { Year }
import worker
import widgets/dialog
import widgets/toasts
import ../rules/farm { Farm }
import ../rules/year_proposal
import ../rules/year_search { YearSearch }
import ./editor
import ./proposing { Progress, say_canceled, say_overtaken }

var asked_of: Farm? = none
var reached = Progress {}

// It's none unless a proposal is on its way.
pub live progress: Progress? = if work.running { @reached } else { none }

live is_overtaken = work.running and @asked_of != editor.undated

pub action propose() {
  skip if running

  if work.running { return }
  (farm, year) = (copy editor.undated, editor.year)
  if year_proposal.has_unlocked(farm, year) {
    agrees = await dialog.confirm(
      "Replace the unlocked stops of {year}?",
      detail: "That’s on all of its dates, and includes those drawn by hand. Locked stops and other years stay as they are.",
      accept: "Replace them",
      is_destructive: true,
    )
    if not agrees { return }
  }

  work(farm, year)
}

pub fn cancel() {
  work.stop()
  say_canceled(@reached.period)
}

task drop_if_overtaken {
  run while @is_overtaken

  work.stop()
  say_overtaken(@reached.period)
}

action work(farm: Farm, year: Year) {
  skip if running

  @asked_of = farm
  @reached = Progress { period: "{year}" }
  editor.read_again()
  proposed = await find(farm, year)

  // Saving now would call off a drag, and a move has to stand.
  while editor.is_dragging { await sleep(50ms) }
  editor.read_again()
  if farm != editor.undated { return say_overtaken(@reached.period) }
  match editor.change((edit open) => open = proposed.on(open.date)) {
    :saved =>
      toasts.show("{year} has its stops, and every home is within its allowances.", kind: :success)
    :unchanged => toasts.show(
      "Every home is already within its allowances in {year}, and nothing cheaper was found."
    )
    :overtaken => say_overtaken(@reached.period)
  }
}

fn find(farm: Farm, year: Year) -> Farm {
  var kept = await worker.keep(() => YearSearch(farm, year)) else return await find_here(farm, year)
  while @reached.percent < 100 { @reached.percent = await kept.run((edit it) => it.advance()) }
  await kept.run((edit it) => year_proposal.propose(farm, year, it.holds()))
}

// If the worker's script can't be loaded, the page does the work, with a pause after each step.
fn find_here(farm: Farm, year: Year) -> Farm {
  var searching = YearSearch(farm, year)
  while @reached.percent < 100 {
    @reached.percent = searching.advance()
    await sleep(20ms)
  }

  year_proposal.propose(farm, year, searching.holds())
}
