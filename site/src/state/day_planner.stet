// Proposes one date's stops in the background, for the farm as it stood when that began.
import worker
import widgets/toasts
import ../rules/day_proposal
import ../rules/day_search { DaySearch }
import ../rules/farm { Farm }
import ./editor
import ./proposing { Progress, say_canceled, say_overtaken }

// Up to this many turbines times homes, a search is usually over before a worker could start.
const small_farm = 100

var asked_of: Farm? = none
var reached = Progress {}

// It's none unless a search is on its way, so one that takes a single step never shows it.
pub live progress: Progress? = if propose.running and @asked_of is not none {
  @reached
} else {
  none
}

live is_overtaken = @progress is not none and @asked_of != editor.undated

pub action propose() {
  skip if running

  // Let the button show that it's working first. Another date may have been opened by then.
  date = editor.date
  @asked_of = none
  await sleep(30ms)
  farm = copy editor.undated
  @asked_of = farm
  @reached = Progress { period: "{date}" }
  proposed = await find(farm.on(date))

  // Saving now would call off a drag, and a move has to stand.
  while editor.is_dragging { await sleep(50ms) }
  if farm != editor.undated { return say_overtaken(@reached.period) }
  if editor.change((edit open) => open = proposed.on(open.date)) == :unchanged {
    toasts.show(
      if editor.houses.all((_, house) => house.yearly_hours is none) {
        "Every home is already within its allowance, and nothing cheaper was found."
      } else {
        "Every home is already within its daily allowance, and nothing cheaper was found that doesn’t spoil the year."
      }
    )
  }
}

pub fn cancel() {
  propose.stop()
  say_canceled(@reached.period)
}

task drop_if_overtaken {
  run while @is_overtaken

  propose.stop()
  say_overtaken(@reached.period)
}

fn find(farm: Farm) -> Farm {
  if farm.turbines.size * farm.houses.size <= small_farm { return await find_here(farm) }
  var kept = await worker.keep(() => DaySearch(farm)) else return await find_here(farm)
  while @reached.percent < 100 { @reached.percent = await kept.run((edit it) => it.advance()) }
  await kept.run((edit it) => day_proposal.propose(it.request, it.holds()))
}

// The page does the work, with a pause between steps.
fn find_here(farm: Farm) -> Farm {
  var searching = DaySearch(farm)
  loop {
    @reached.percent = searching.advance()
    if @reached.percent == 100 {
      return day_proposal.propose(searching.request, searching.holds())
    }

    await sleep(20ms)
  }
}
